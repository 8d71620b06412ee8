import ./player { Columns, Player, Rows, backspace, ctrl_h, delete, down, escape, left, right, up }
import ./posting { Posting }
import ./puzzle { Seed }

test "the casebook shows each example with its translation" {
  officer = Player.new()
  game = officer.state.puzzle
  for meaning in game.examples {
    expect officer.sees(meaning.english())
    expect game.language.say(meaning).all(tile => officer.sees(game.language.spell(tile)))
  }
}

test "the arrows choose a tile" {
  var officer = Player.new()
  officer.press("{down}{right}")
  game = officer.state.puzzle
  expect officer.sees("[{game.language.spell(casebook.tiles_of(game, 1)[1])}]")
}

test "a short screen scrolls to the cursor" {
  var officer = Player.new(:terminal, size: (80, 12))
  last = officer.state.puzzle.examples[7].english()
  expect not officer.sees(last) and officer.sees("▼")
  officer.press(up)
  expect officer.sees(last) and officer.sees("▲")
}

test "a link is shown under every copy of its tile, until it's removed" {
  var officer = Player.new()
  game = officer.state.puzzle
  copies =
    game.examples.sum(example => game.language.say(example).count(word => word == :number(:two)))
  before = officer.screen.count(" three")
  officer.link(:number(:two), :number(:three))
  expect officer.screen.count(" three") == before + copies
  officer.press(backspace)
  expect officer.screen.count(" three") == before
}

test "Ctrl-H unlinks a tile, and isn't h for a hint" {
  var officer = Player.new(seed: 2)
  before = copy officer.screen
  officer.link(officer.state.chosen_tile(), :noun(:baker))
  expect officer.screen != before
  officer.press(ctrl_h)
  expect officer.screen == before and officer.state.notes.hinted.is_empty()
}

test "Esc leaves a tile as it was" {
  var officer = Player.new()
  officer.press("\r")
  expect officer.sees("mean?")
  officer.press(escape)
  expect not officer.sees("mean?") and officer.state.notes.links.is_empty()
}

test "with every link right, only the idiom's tiles clash" {
  var officer = Player.new()
  officer.link_every_tile()
  expect officer.screen.count("three?") == 1 and officer.screen.count("moon?") == 1
  expect officer.screen.lines().count(line => line.contains("? ") and not line.contains("help"))
    == 1
}

test "a wrong link looks just like a right one while the translation allows it" {
  var officer = Player.new()
  tiles = casebook.tiles_of(officer.state.puzzle, 0)
  officer.link(tiles[0], tiles[1])
  expect clash(officer.state, Cursor {}) is none and not officer.sees("But this translation")
}

test "one example at a time can be marked as the idiom" {
  var officer = Player.new()
  officer.press("i{down}i")
  expect officer.screen.count("★") == 1
  expect officer.sees("{officer.state.puzzle.examples[1].english()}  ★ idiom")
  officer.press("i")
  expect not officer.sees("★")
}

test "a hint links the chosen tile rightly, and is counted once" {
  var officer = Player.new()
  officer.press("hh")
  tile = officer.state.chosen_tile()
  expect officer.state.notes.links.get(tile) == tile and officer.state.notes.hinted.size == 1
}

test "the smallest screen keeps the translation in sight while a meaning is chosen" {
  var officer = Player.new(:terminal, 7, (40, 12))
  officer.press("{down}{down}{left}")
  expect officer.sees("[skaruz]") and officer.state.cursor.example == 1
  officer.press("\r")
  expect officer.sees("skaruz") and officer.sees("The spy does not hide a red goose.")
  expect officer.look().cut("a baker").1.prose()
    == "a baker b king c pirate d spy e bring f hide g sell h dragon i goose j stove k teapot l whale m blue n green o red p three r two s -s alive t -s thing u and v not"
}

// Opens the list of meanings at every tile of the casebook. Each example is marked as the idiom and
// each tile gets a note, since those take up more room.
fn expect_all_in_sight_while_linking(edit officer: Player) {
  game = officer.state.puzzle
  boat = officer.state.boat()
  var meanings = List<Text>()
  for at, meaning in game.meanings_by(boat) {
    meanings.push("{tiles_view.letter(at)} {meaning.label()}")
  }

  officer.press(up.repeat(officer.state.cursor.example))
  for example in game.examples_by(boat) {
    officer.press("i")
    for tile in game.language.say(example) {
      officer.press("\r")
      seen = officer.look().prose()
      expect seen.contains("What does {game.language.spell(tile)} mean?")
      expect seen.contains(example.english())
      expect seen.ends_with(meanings.join(" "))
      officer.press("\rh{right}")
    }
  }
}

test "a tile's spelling, its translation and every meaning are in sight together" (
  posting: Posting,
  seed: Seed,
  size: (Columns, Rows),
) {
  set_time_limit(120s)
  for screen in [size, (40, 12)] {
    var officer = Player.at_boat(posting, :third, seed, screen)
    expect_all_in_sight_while_linking(edit officer)
  }
}

test "Space opens the meanings, a link is doubted where the English lacks it, and Delete removes it" {
  var officer = Player.at_title(seed: 2)
  officer.press(" ")
  before = copy officer.screen
  officer.press(" ")
  expect officer.sees("What does hobek mean?")

  officer.press("a")
  copies = officer.look().tiles().filter(tile => tile.face == "hobek")
  expect copies.map(tile => tile.note) == ["baker?", "baker?", "baker"]
  expect officer.sees("hobek is in examples 1, 4, 5. But this translation has no \"baker\".")
  officer.press(delete)
  expect officer.screen == before
}

test "the arrows come round from one end of the casebook to the other" {
  var officer = Player.new(seed: 2)
  officer.press(left)
  expect officer.state.cursor == Cursor { example: 5, tile: 4 }
  expect officer.sees("[jurgov]") and officer.sees("jurgov is in examples 3, 6.")
  officer.press("{right}{up}")
  expect officer.state.cursor == Cursor { example: 5, tile: 0 } and officer.sees("[grumov]")
}
