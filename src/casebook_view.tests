import ./player { Player, down, right, up }

test "the casebook shows each example with its translation" {
  officer = Player.new()
  game = officer.state.puzzle
  for meaning in game.examples {
    expect officer.sees(meaning.english())
    expect game.language.say(meaning).all(tile => officer.sees(game.language.spell(tile)))
  }
}

test "the arrows choose a tile" {
  var officer = Player.new()
  officer.press("{down}{right}")
  game = officer.state.puzzle
  expect officer.sees("[{game.language.spell(casebook.tiles_of(game, 1)[1])}]")
}

test "a short screen scrolls to the cursor" {
  var officer = Player.new(:terminal, size: (80, 12))
  last = officer.state.puzzle.examples[7].english()
  expect not officer.sees(last) and officer.sees("▼")
  officer.press(up)
  expect officer.sees(last) and officer.sees("▲")
}
