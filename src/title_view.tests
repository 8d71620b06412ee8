import ./player { Player, down, page_down, page_up }

test "the briefing can be read on the smallest screen, and then any posting started" {
  var officer = Player.at_title(seed: 7, size: (40, 12))
  officer.press(page_up)
  expect officer.sees("You are a customs officer") and officer.sees("PgUp PgDn scroll")
  officer.press(page_down)
  expect officer.sees("Probably.")

  level = each(Posting.all)
  officer.press("{page_up}{down.repeat(Int(level))}\r")
  expect officer.state.puzzle.posting == level and officer.sees("is in example")
}
