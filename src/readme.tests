// The walk through a first arrival in README.md, key for key, and keys that only it names.
import ./newcomer
import ./player { Player, down, end, give_up_keys, home, page_down, page_up, right }

test "the first arrival goes as README.md says" {
  var officer = Player.at_title(:footbridge, 2)
  officer.press("\r{down}")
  expect officer.sees("grumov is in examples 2, 3, 6.")
  officer.press("\re{right}")
  expect officer.sees("skarov is in examples 2, 6.")
  officer.press("\rb{right}{right}\rg")
  expect officer.look().prose().contains("grumov skarov -og [vekek] sell king · goose")
  officer.press("{down.repeat(4)}i")
  expect officer.sees("6  The king sells a snowman.  ★ idiom")

  officer.press("\tbeg")
  seen = newcomer.read_desk(edit officer)
  expect seen.brief.prose().ends_with("grumov skarov vekek sell king goose")
  expect seen.answer.map(tile => tile.face) == ["king", "sell", "goose"]
  officer.press("\r")
  expect officer.sees("CLEARED")
  officer.press("\r")
  expect officer.sees("●○○○○○") and officer.sees("Put it into Drabuzish.")
}

test "the page keys, Home and End scroll the desk, a verdict, the help and the report" {
  var officer = Player.at_desk(:terminal, 7, (40, 12))
  officer.press(each("", "abcdefgh\r", "?", give_up_keys.repeat(10)))
  (there, back) = each((page_down, page_up), (end, home))
  officer.press(home)
  top = copy officer.screen
  officer.press(there)
  expect officer.screen != top
  officer.press(back)
  expect officer.screen == top
}
