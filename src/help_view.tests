import ./player { Player, large }

test "help goes back to where it was asked for" {
  var officer = Player.at_desk()
  officer.press("a?b")
  expect officer.sees("The grammar.") and officer.sees("to the letter")
  officer.press("\r")
  expect officer.sees("Arrival 1") and officer.state.desk.answer().tiles.size == 1
}

test "the help explains the boats, the past and a late idiom, with no need to scroll" {
  var officer = Player.new(:ferry)
  officer.press("?")
  told = officer.look().prose()
  expect told.contains("Three boats") and told.contains("the idiom may not have come yet")
  expect told.contains("\"did not hide\" is not, hide, -ed.")
}

test "the help explains a verb's -s and some, and is all in sight from 80 by 24 up" {
  var officer = Player.new(size: (80, each(24..30))), roomy = Player.new(size: large)
  officer.press("?")
  roomy.press("?")
  told = officer.look_at_body().prose()
  expect told.contains("is king, sell, with -s or without")
    and told.contains("\"some\" has no tile")
  expect told == roomy.look_at_body().prose()
}
