// Plays as someone who has only the screen. Nothing here may look at the game's state.
import ./linguist { Example, Theory }
import ./page
import ./player { Player, right }
import ./posting { Posting }
import ./puzzle { Seed }
import ./sight { Sight }

// Returns the last row above `below` that begins with an example's number.
fn heading_above(view: Sight, below: Size) -> Size? {
  for row in reverse 0..below {
    if view.line(row).trim().get(0) is some('1'..='9') { return row }
  }

  none
}

// Walks the cursor once around the casebook, from its first tile, and copies down what it passes.
pub fn read_casebook(edit officer: Player) -> List<Example> {
  var casebook = List<Example>()
  loop {
    view = officer.look()
    tiles = view.tiles()
    at = tiles.find_where(tile => tile.style == page.chosen_tile)
      else panic("the cursor is out of sight:\n{officer.screen}")
    chosen = tiles[at]
    if heading_above(view, chosen.row) is some(top) {
      heading = view.part(top, chosen.row).prose()
      if not heading.starts_with("{casebook.size} ") {
        if heading.starts_with("1 ") and not casebook.is_empty() { return casebook }
        expect heading.starts_with("{casebook.size + 1} The ")
        casebook.push(Example { english: "{heading[2..].cut('.').0}.", faces: [] })
      }
    }

    // The cursor goes through the tiles in the order that they're shown.
    edit faces = casebook[casebook.size - 1].faces
    to_the_left = tiles[..at].filter(tile => tile.row == chosen.row).map(tile => tile.face)
    expect faces.last_items(to_the_left.size) == to_the_left
    faces.push(chosen.face)
    officer.press(right)
  }
}

// Returns every theory that fits the casebook. They all agree on the words and the idiom.
pub fn study(edit officer: Player) -> List<Theory> {
  fitting = linguist.theories(read_casebook(edit officer))
  first = fitting.first() else panic("no theory fits the casebook")
  for theory in fitting { expect Theory { ..theory, rules: first.rules } == first }
  fitting
}

test "the casebook alone gives every word and the idiom" (posting: Posting, seed: Seed) {
  set_time_limit(120s)
  var officer = Player.new(posting, seed)
  theory = study(edit officer)[0]

  // Only the marking looks at the truth.
  game = officer.state.puzzle
  expect theory.meanings
    == Map.of(game.language.vocabulary(), word => ("{game.language.spell(word)}", word))
  expect theory.odd_one == game.idiom_example()
  expect theory.literally == game.language.idiom.literal()
  expect theory.sense == game.language.idiom.meaning()
}
