import ./newcomer
import ./player { Columns, Player, Rows, backspace, ctrl_h, delete, down, escape, left, right, up }
import ./posting { Posting }
import ./puzzle { Seed }

test "tiles are laid by their letters, and can be rearranged" {
  var officer = Player.at_desk()
  officer.press("abc<{left}{backspace}")
  tray = officer.state.puzzle.tray_by(:first, officer.arrival().direction)
  expect officer.state.desk.answer().tiles == [tray[2], tray[1]]
  expect officer.sees("┃  {tray[2].label()}   {tray[1].label()}")
}

test "each key changes the answer as the help says" {
  (keys, expected) = each(
    ("", "baker king ┃ pirate spy"),
    ("e", "baker king bring ┃ pirate spy"),
    (left, "baker ┃ king pirate spy"),
    (right, "baker king pirate ┃ spy"),
    ("<", "king ┃ baker pirate spy"),
    (",", "king ┃ baker pirate spy"),
    (">", "baker pirate king ┃ spy"),
    (".", "baker pirate king ┃ spy"),
    (backspace, "baker ┃ pirate spy"),
    (delete, "baker king ┃ spy"),
  )

  var officer = Player.at_desk(:terminal, 7)
  officer.press("abcd{left}{left}{keys}")
  expect officer.look().prose().contains("Your translation {expected} ─")
}

test "Ctrl-H removes the tile before the caret" {
  (keys, expected) = each(("", "baker king ┃"), (left, "baker ┃ spy"))
  var officer = Player.at_desk(seed: 2)
  officer.press("abc{keys}{ctrl_h}")
  expect officer.look().prose().contains("Your translation {expected} ─")
}

test "an answer is kept while the player looks at the casebook" {
  var officer = Player.at_desk()
  officer.press("ab\t")
  expect officer.sees(officer.state.puzzle.examples[0].english())
  officer.press("\t")
  expect officer.sees("Arrival 1") and officer.state.desk.answer().tiles.size == 2
}

test "the desk shows the player's links, and no true meanings" {
  var officer = Player.new()
  officer.link(:number(:two), :conjunction)
  officer.press("\t")
  officer.clear_arrival()
  expect officer.arrival().direction is :into_foreign
  tray = officer.screen.cut_text("Press a letter").1 else panic("there's no tray")
  shown = officer.state.puzzle.meanings_by(:first).filter(word => tray.words().has(word.label()))
  expect shown == [:conjunction]
}

test "at 50 by 20, the sentence, the answer and the tray are all in sight" {
  var officer = Player.at_desk(:terminal, 7, (50, 20))
  officer.press("ab")
  expect officer.look().faces().first_items(5) == ["torash", "zunek", "skaruz", "baker", "king"]
  expect officer.sees("u not") and officer.sees("Tab casebook") and not officer.sees("scroll")

  officer.press("\rs\r")
  expect officer.sees("The king does not sell a dragon.") and officer.sees("u zunek")
}

test "a desk that doesn't fit scrolls, and comes back to the caret when the answer changes" {
  var officer = Player.new(:terminal, 7, (40, 12))
  officer.give_up_on(1)
  expect officer.sees("sell a dragon.") and officer.sees("↑↓ scroll")
  officer.press(down.repeat(20))
  expect officer.sees("u zunek") and not officer.sees("sell a dragon.")
  officer.press("u")
  expect officer.sees(" zunek  ┃")
  officer.press("{"a".repeat(40)}u")
  expect officer.sees(" zunek  ┃")
  officer.press(up.repeat(20))
  expect officer.sees("sell a dragon.")
}

test "a small screen alone is enough for a perfect shift" (
  posting: Posting,
  seed: Seed,
  size: (Columns, Rows),
) {
  set_time_limit(120s)
  var officer = Player.new(posting, seed, size)
  newcomer.play_shift(edit officer)
  expect officer.read_page().prose().contains("Ambassador at Large")
}

test "the largest language can be played on the smallest screens" {
  set_time_limit(120s)
  var officer = Player.new(:terminal, 7, each((50, 20), (40, 12), (80, 12), (40, 24)))
  newcomer.play_shift(edit officer)
  expect officer.read_page().prose().contains("Ambassador at Large")
}

test "a row is still there after the help, or after deciding not to quit" {
  var officer = Player.at_desk(seed: 2)
  officer.press("abc")
  before = copy officer.screen
  expect officer.look().prose().contains("Your translation baker king spy ┃")
  for (there, sign, back) in [("?", "The casebook.", escape), ("q", "Leave your post?", "n")] {
    officer.press(there)
    expect officer.sees(sign)
    officer.press(back)
    expect officer.screen == before
  }
}
