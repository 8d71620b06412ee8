import ./player { Columns, Player, Rows, down, page_down, page_up, up }

test "the briefing can be read on the smallest screen, and then any posting started" {
  var officer = Player.at_title(seed: 7, size: (40, 12))
  officer.press(page_up)
  expect officer.sees("You are a customs officer") and officer.sees("PgUp PgDn scroll")
  officer.press(page_down)
  expect officer.sees("Probably.")

  level = each(Posting.all)
  officer.press("{page_up}{down.repeat(Int(level))}\r")
  expect officer.state.puzzle.posting == level and officer.sees("is in example")
}

// Presses a key until that changes nothing, and returns the lines that came into sight, as one.
fn read_by(edit officer: Player, key: Str) -> Text {
  var seen = officer.look_at_body()
  loop {
    before = officer.screen
    officer.press(key)
    if officer.screen == before { return seen.prose() }
    for row in officer.look_at_body().rows { _ = seen.rows.push_unique(row) }
  }
}

test "all of the title's text can be read, and a posting comes into sight when it's chosen" (
  level: Posting,
  size: (Columns, Rows),
) {
  var officer = Player.at_title(level, size: size)
  _ = read_by(edit officer, page_up)
  whole = read_by(edit officer, page_down)
  expect whole.starts_with("NOTHING TO DECLARE BUT IDIOMS") and whole.contains(briefing)
  expect Posting.all.all(offered => whole.contains("{offered.title} {pitch(offered)}"))

  for key in [up, up, up, down, down, down] {
    _ = read_by(edit officer, page_up)
    officer.press(key)
    chosen = officer.state.puzzle.posting
    expect officer.look().prose().contains("▸ {chosen.title} {pitch(chosen)}")
  }
}
