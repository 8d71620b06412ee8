import ./player { Player, down, up }
import ./posting { Posting }

test "a posting is chosen on the title screen" {
  var officer = Player.at_title()
  officer.press("\t{up}{down}{down}{down}{up}")
  expect officer.sees("▸ The Harbor")
  officer.press("\r")
  expect officer.sees("CUSTOMS · The Harbor")
    and officer.sees(officer.state.puzzle.examples[0].english())
}

test "help goes back to where it was asked for" {
  var officer = Player.new()
  officer.press("\ta?b")
  expect officer.sees("The grammar.") and officer.sees("to the letter")
  officer.press("\r")
  expect officer.sees("Arrival 1") and officer.state.desk.answer.tiles.size == 1
}

test "q quits at once from the title, but asks first during a shift" {
  var idle = Player.at_title(), busy = Player.new()
  idle.press("q")
  expect idle.session.has_quit()

  busy.press("\tqa\x1b")
  expect not busy.session.has_quit() and busy.state.desk.answer.tiles.is_empty()
  busy.press("qq")
  expect busy.session.has_quit()
}

test "after a shift, the next posting is offered with a clean notebook and a new seed" {
  var officer = Player.new()
  officer.press("h\t{"a\rs\r".repeat(6)}\t")
  expect officer.sees("International Incident")
  officer.press("\r")
  expect officer.sees("▸ The Harbor") and officer.state.puzzle.seed != 1
  expect officer.state.notes.links.is_empty() and officer.state.desk.stamps.is_empty()
}

type Extent = Int where 1 <= it <= 100

test "any keys can be pressed on a screen of any size" (
  level: Posting,
  size: (Extent, Extent),
  choices: List<u8>,
) {
  set_time_limit(120s)
  keys: List<Str> = [
    "\r",
    "\r",
    "\r",
    "\t",
    "\x1b",
    "\x7f",
    "\x1b[3~",
    up,
    down,
    player.left,
    player.right,
    "a\rs\r",
  ] + "a b c d e f h i m s v z q ? < > é".words().list()
  var officer = Player.new(level, size: size)
  for choice in choices.first_items(100) {
    officer.press(keys[choice % keys.size])
    expect officer.state.desk.stamps.size <= officer.state.puzzle.arrivals.size
  }
}
