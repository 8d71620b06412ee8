// Sending a traveler to the back of the queue, as the player sees it.
import ./newcomer
import ./player { Player, backspace, down, escape, left }

fn clear_in_order(edit officer: Player, numbers: [Int]) {
  for number in numbers {
    expect officer.sees("Arrival {number}.")
    officer.clear_arrival()
  }
}

fn has_empty_row(officer: Player) -> Bool { officer.look().prose().contains("translation ┃ ─") }

fn expect_plus_does_nothing(edit officer: Player) {
  (screen, counter) = (copy officer.screen, copy officer.state.desk)
  officer.press("+")
  expect officer.screen == screen and officer.state.desk == counter
}

test "a traveler who's sent back returns with the same sentence, and costs no rank" {
  var officer = Player.new(seed: 7)
  officer.press("{down.repeat(officer.state.puzzle.idiom_example())}i\t")
  before = newcomer.read_desk(edit officer).given()
  expect officer.sees("+ later")
  officer.press("+")
  expect officer.sees("Arrival 2.") and has_empty_row(officer) and officer.sees(" ○○○○○○ ")
  clear_in_order(edit officer, [2, 3, 4, 5, 6])
  expect newcomer.read_desk(edit officer).given() == before
  clear_in_order(edit officer, [1])
  expect officer.sees("6 of 6") and officer.sees("Ambassador at Large")
}

test "a row that was begun comes back as it was left, caret and all" {
  var officer = Player.at_desk(seed: 7)
  officer.press("ab{left}")
  before = copy officer.screen
  for number in 2..=6 {
    officer.press("+")
    expect officer.sees("Arrival {number}.") and has_empty_row(officer)
  }

  officer.press("+")
  row = newcomer.read_desk(edit officer).answer
  expect officer.sees("Arrival 1.") and officer.screen == before and row.size == 2
  expect officer.look().prose().contains("{row[0].face} ┃ {row[1].face}")
}

test "a mix-up still counts when its traveler returns, and against them alone" {
  var officer = Player.at_desk(seed: 7)
  officer.press("a")
  wrong = newcomer.read_desk(edit officer).answer
  officer.press("\r")
  expect officer.sees("MIX-UP")
  expect_plus_does_nothing(edit officer)
  officer.press("\r+")
  clear_in_order(edit officer, [2])
  expect officer.sees(" ●○○○○○ ")
  clear_in_order(edit officer, [3, 4, 5, 6])
  expect newcomer.read_desk(edit officer).answer == wrong
  officer.press(backspace)
  clear_in_order(edit officer, [1])
  expect officer.sees(" ●●●●●◐ ") and officer.sees("5 of 6")
}

test "the reminder is for whoever is last to leave, and they can't be sent back" {
  var officer = Player.at_desk(seed: 7)
  for (keys, number) in [("+", 2), ("+", 4), ("", 5), ("", 6), ("", 1)] {
    expect not officer.sees("This is the last arrival")
    officer.press(keys)
    expect not officer.sees("This is the last arrival") and officer.sees("+ later")
    clear_in_order(edit officer, [number])
  }

  expect officer.sees("Arrival 3.") and officer.sees("This is the last arrival")
  expect not officer.sees("+ later")
  expect_plus_does_nothing(edit officer)
}

test "+ does nothing on any other screen" {
  (there, sign, back) = each(
    ("\t", "is in example", "\t"),
    ("\t\r", "What does", "{escape}\t"),
    ("?", "The casebook.", "\r"),
    ("q", "Leave your post?", "n"),
    ("a\r", "MIX-UP", "\r"),
  )

  var officer = Player.at_desk(seed: 7)
  officer.press(there)
  expect officer.sees(sign)
  expect_plus_does_nothing(edit officer)
  officer.press(back)
  expect officer.sees("Arrival 1.")
}

test "+ does nothing on the title, after a right answer, or once the answer is shown" {
  var idle = Player.at_title(), cleared = Player.at_desk(seed: 7), stumped = Player.at_desk(seed: 7)
  expect_plus_does_nothing(edit idle)
  cleared.lay(cleared.model_answer())
  cleared.press("\r")
  expect_plus_does_nothing(edit cleared)
  stumped.press("a\rs")
  expect_plus_does_nothing(edit stumped)
}

test "the whole queue can be sent back on the smallest screen" {
  var officer = Player.at_desk(:terminal, 7, (40, 12))
  expect officer.sees("+ later")
  officer.press("+".repeat(10))
  clear_in_order(edit officer, List.filled_by(10, at => at + 1))
  expect officer.read_page().prose().contains("10 of 10")
}

test "a traveler from the ferry's last boat is the last of the shift" {
  var officer = Player.at_desk(:ferry, 7)
  officer.clear_arrivals(8)
  officer.press("\t")
  expect officer.sees("Arrival 9.")
  officer.press("+")
  clear_in_order(edit officer, [10, 11, 12, 9])
  expect officer.sees("12 of 12")
}

test "a traveler from an earlier boat returns before the next boat is in" {
  var officer = Player.at_desk(:ferry, 7)
  for (first, next_boat) in [(1, "second"), (5, "third")] {
    officer.press("++++")
    expect officer.sees("Arrival {first}.")
    officer.press("+")
    clear_in_order(edit officer, [first + 1, first + 2, first + 3])
    expect not officer.sees("+ later") and not officer.sees("This is the last arrival")
    expect_plus_does_nothing(edit officer)
    clear_in_order(edit officer, [first])
    expect officer.sees("The {next_boat} boat is in.")
    officer.press("\t")
  }
}

test "on a desk that scrolls, the next traveler starts at the top, and the arrows still scroll" {
  var officer = Player.at_desk(:terminal, 7, (40, 12))
  officer.press(each("", "a".repeat(40)))
  for number in [2, 3, 4, 5, 6, 7, 8, 9, 10, 1, 2] {
    officer.press(down.repeat(20))
    expect officer.sees("↑↓ scroll") and not officer.sees("Arrival")
    officer.press("+")
    expect officer.sees("Arrival {number}.") and officer.sees("+ later")
  }
}

test "the help explains +" {
  var officer = Player.at_desk(seed: 7)
  officer.press("?")
  expect officer.look().prose().contains("Press + to send a traveler to the back of the queue")
}
