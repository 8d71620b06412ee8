import ./posting { Posting }
import ./puzzle { Seed }

fn Desk.submit(edit self, game: Puzzle, tiles: [Word]) {
  @answer() = Rack.new()
  for tile in tiles { @answer().add(tile) }
  @hand_in(game)
}

test "a stamp says how the arrival was dealt with" {
  game = Puzzle.new(:footbridge, 1)
  var counter = Desk.new(:footbridge)
  counter.submit(game, judge.model_answer(game.language, game.arrivals[0]))
  counter.give_up()
  counter.go_on()

  counter.submit(game, [:conjunction])
  counter.go_on()
  expect counter.phase is :building and counter.answer().tiles == [:conjunction]
  counter.submit(game, judge.model_answer(game.language, game.arrivals[1]))
  counter.go_on()

  counter.submit(game, [:conjunction])
  counter.give_up()
  counter.go_on()
  expect counter.stamps == [:first_try, :corrected, :given_up] and counter.answer().tiles.is_empty()
}

test "an empty answer isn't judged" {
  var counter = Desk.new(:footbridge)
  counter.hand_in(Puzzle.new(:footbridge, 1))
  expect counter == Desk.new(:footbridge)
}

test "the tray has every tile that an answer needs" (posting: Posting, seed: Seed) {
  game = Puzzle.new(posting, seed)
  for at, current in game.arrivals {
    offered = tray(game, posting.boat_after(at), current)
    expect judge.model_answer(game.language, current)
      .all(tile => offered.count(each => each == tile) == 1)
  }
}
