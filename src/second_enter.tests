// The pause that keeps a second Enter from handing in a returning traveler's row.
import ./newcomer
import ./player {
  Columns, Player, Rows, backspace, delete, down, escape, give_up_keys, left, right,
}
import ./posting { Posting }

fn is_paused(officer: Player) -> Bool {
  expect officer.sees("Space go on") != officer.sees("Enter hand in")
  officer.sees("Space go on")
}

fn row_of(edit officer: Player) -> Text {
  newcomer.read_desk(edit officer).answer.map(tile => tile.face).join(" ")
}

test "an unfinished row is paused, however often Enter is pressed at the verdict before it" {
  var officer = Player.at_desk(seed: 2)
  newcomer.lay(edit officer, "king sell")
  officer.press("+")
  officer.clear_arrivals(5)
  for keys in ["\r\r\r\r", "\t\t\r"] {
    officer.press(keys)
    expect officer.sees("Arrival 1.") and is_paused(officer)
    expect row_of(edit officer) == "king sell"
  }

  newcomer.lay(edit officer, "goose")
  expect not is_paused(officer)
  officer.press("\r")
  expect officer.sees("CLEARED")
  officer.press("\r")
  expect officer.sees("6 of 6")
}

test "a finished row is paused after a shown answer, until Space is pressed" {
  var officer = Player.at_desk(seed: 2, size: (40, 12))
  newcomer.lay(edit officer, "king sell goose")
  officer.press("+")
  officer.clear_arrivals(4)
  officer.press("{give_up_keys}\r")
  expect officer.sees("Arrival 1.") and is_paused(officer)
  expect row_of(edit officer) == "king sell goose"
  officer.press(" \r")
  expect officer.sees("CLEARED")
  officer.press("\r")
  expect officer.sees("●●●●✗●") and officer.sees("The shift is over.")
}

test "there's no pause for a traveler who steps up after +" {
  var officer = Player.at_desk(seed: 2, size: (40, 12))
  newcomer.lay(edit officer, "king sell goose")
  officer.press("++++++\r")
  expect officer.sees("CLEARED")
}

type Move = edit_row(u8) | space | look_around(u8) | send_back | try_again | clear | give_up
type Moves = List<Move> where it.size <= 16

const row_keys: [Str] = ["a", backspace, delete, left, right, "<", ">", ",", "."]

// No tray is long enough to have a z.
const idle_keys: [Str] = ["\t\t", "\t {escape}{backspace}{right}\t", "? \r", "qn", down, "z"]

test "the desk pauses just when a verdict has brought up another traveler's row, until a key for that row" (
  posting: Posting,
  size: (Columns, Rows),
  moves: Moves,
) {
  set_time_limit(120s)
  var officer = Player.at_desk(posting, 7, size), should_pause = false
  officer.press("a+ab++a+")
  for move in moves {
    before = copy officer.state.desk
    match move {
      :edit_row(choice) => {
        officer.press(row_keys[choice % row_keys.size])
        should_pause = false
      }
      :space => {
        officer.press(" ")
        expect officer.state.desk.answer() == before.answer()
        should_pause = false
      }
      :look_around(choice) => officer.press(idle_keys[choice % idle_keys.size])
      :send_back => {
        should_pause = should_pause and not officer.sees("+ later")
        officer.press("+")
      }
      :try_again => {
        officer.press("aa\r\r")
        should_pause = false
      }
      :clear | :give_up => {
        if move is :clear {
          officer.press("{backspace}{delete}".repeat(before.answer().tiles.size))
          officer.clear_arrival()
        } else {
          officer.press("a{give_up_keys}")
        }

        if not officer.state.is_on_shift() { return }
        officer.return_to_desk()
        should_pause = not officer.state.desk.answer().tiles.is_empty()
      }
    }

    var hasty = copy officer
    hasty.press("\r")
    expect (hasty.state.desk == officer.state.desk)
      == (should_pause or officer.state.desk.answer().tiles.is_empty())
    expect is_paused(officer) == should_pause
  }
}

test "a row comes back with its caret, and + passes it over for a traveler with no pause" {
  var officer = Player.at_desk(seed: 2, arrival: 2)
  newcomer.lay(edit officer, "grumov")
  officer.press("{left}+++++")
  officer.clear_arrival()
  expect officer.sees("Arrival 2.") and is_paused(officer)
  expect officer.look().prose().contains("Your translation ┃ grumov")
  officer.press("+")
  expect officer.sees("Arrival 3.") and not is_paused(officer)
}
