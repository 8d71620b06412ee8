import ./player { Player }
import ./statement { Statement }

fn at_second_arrival() -> Player {
  var officer = Player.new()
  officer.press("\t")
  officer.clear_arrival()
  officer
}

test "a wrong answer is translated back, and can be mended" {
  var officer = at_second_arrival()
  meant = officer.arrival().statement
  swapped = Statement { ..meant, who: meant.goods, goods: meant.who }
  officer.lay(officer.state.puzzle.language.say(swapped))
  officer.press("\r")
  expect officer.sees("MIX-UP") and officer.sees("Translated back: {swapped.english()}")
  expect officer.sees("Passport control warmly welcomes the {meant.goods.bare()}.")

  officer.press("\r{"\x7f".repeat(8)}")
  officer.clear_arrival()
  expect officer.state.desk.stamps == [:first_try, :corrected]
}

test "the player's links don't change the verdict" {
  var officer = Player.new()
  words = officer.state.puzzle.language.vocabulary()
  for position, word in words { officer.link(word, words[(position + 1) % words.size]) }
  officer.press("\t")
  officer.clear_arrival()
  officer.clear_arrival()
}

test "giving up shows a right answer" {
  var officer = at_second_arrival()
  officer.press("a\r")
  expect officer.sees("(not a sentence)")
  officer.press("s")
  expect officer.sees("Translated back: {officer.arrival().statement.english()}")
  officer.press("\r")
  expect officer.sees("Arrival 3") and officer.state.desk.stamps == [:first_try, :given_up]
}

test "a very long answer can be scrolled through" {
  var officer = at_second_arrival()
  officer.press("{"a".repeat(200)}\r")
  expect not officer.sees("(not a sentence)")
  officer.press(player.down.repeat(100))
  expect officer.sees("sentence)")
}
