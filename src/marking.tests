// Marks what the newcomer works out from the screen against the truth, which is the game's state.
import ./fixtures { ferry_seeds }
import ./linguist
import ./newcomer
import ./player { Player }
import ./posting { Posting }
import ./puzzle { Seed }

test "the model explains a casebook that has no idiom, and finds none in it" {
  var officer = Player.new(:ferry, each(ferry_seeds))
  casebook = newcomer.read_casebook(edit officer)
  expect linguist.theories(casebook).map(theory => theory.saying is none).first()
    == (officer.state.puzzle.idiom_example() >= 6)
}

test "the casebook alone gives every word and the idiom" (posting: Posting, seed: Seed) {
  set_time_limit(120s)
  var officer = Player.at_boat(posting, :third, seed)
  theory = newcomer.study(edit officer)[0]

  game = officer.state.puzzle
  expect theory.meanings
    == Map.of(game.language.vocabulary(), word => ("{game.language.spell(word)}", word))
  expect theory.idiom().odd_one == game.idiom_example()
  expect theory.idiom().literally == game.language.idiom.literal()
  expect theory.idiom().sense == game.language.idiom.meaning()
}
