// The wait that keeps a second Enter from handing in a returning traveler's row.
import ./newcomer
import ./player { Player }

fn with_row_sent_back(row: Str, size: (Int, Int) = (80, 24)) -> Player {
  var officer = Player.new(:footbridge, 2, size)
  officer.press("\t")
  newcomer.lay(edit officer, row)
  officer.press("+")
  officer
}

fn is_waiting(officer: Player) -> Bool {
  expect officer.sees("Space go on") != officer.sees("Enter hand in")
  officer.sees("Space go on")
}

fn row_of(edit officer: Player) -> Text {
  newcomer.read_desk(edit officer).answer.map(tile => tile.face).join(" ")
}

test "an unfinished row waits, however often Enter is pressed at the verdict before it" {
  var officer = with_row_sent_back("king sell")
  officer.clear_arrivals(5)
  for keys in ["\r\r\r\r", "\t\t\r"] {
    officer.press(keys)
    expect officer.sees("Arrival 1.") and is_waiting(officer)
    expect row_of(edit officer) == "king sell"
  }

  newcomer.lay(edit officer, "goose")
  expect not is_waiting(officer)
  officer.press("\r")
  expect officer.sees("CLEARED")
  officer.press("\r")
  expect officer.sees("6 of 6")
}

test "a finished row waits after a shown answer, until Space is pressed" {
  var officer = with_row_sent_back("king sell goose", (40, 12))
  officer.clear_arrivals(4)
  officer.press("a\rs\r\r")
  expect officer.sees("Arrival 1.") and is_waiting(officer)
  expect row_of(edit officer) == "king sell goose"
  officer.press(" \r")
  expect officer.sees("CLEARED")
  officer.press("\r")
  expect officer.sees("●●●●✗●") and officer.sees("The shift is over.")
}

test "there's no wait for a traveler who steps up after +" {
  var officer = with_row_sent_back("king sell goose", (40, 12))
  officer.press("+++++\r")
  expect officer.sees("CLEARED")
}
