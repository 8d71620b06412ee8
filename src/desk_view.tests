import ./player { Player, left }

test "tiles are laid by their letters, and can be rearranged" {
  var officer = Player.new()
  officer.press("\tabc<{left}\x7f")
  tray = desk.tray(officer.state.puzzle, officer.arrival())
  expect officer.state.desk.answer.tiles == [tray[2], tray[1]]
  expect officer.sees("┃  {tray[2].label()}   {tray[1].label()}")
}

test "an answer waits while the player looks at the casebook" {
  var officer = Player.new()
  officer.press("\tab\t")
  expect officer.sees(officer.state.puzzle.examples[0].english())
  officer.press("\t")
  expect officer.sees("Arrival 1") and officer.state.desk.answer.tiles.size == 2
}

test "the desk shows the player's links, and no true meanings" {
  var officer = Player.new()
  officer.link(:number(:two), :conjunction)
  officer.press("\t")
  officer.clear_arrival()
  expect officer.arrival().direction is :into_foreign
  tray = officer.screen.cut_text("Press a letter").1 else panic("there's no tray")
  shown = officer.state.puzzle.meanings().filter(word => tray.words().has(word.label()))
  expect shown == [:conjunction]
}
