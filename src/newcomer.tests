// Plays as someone who has only the screen. Nothing here may look at the game's state.
import extra/tui { Style }
import ./linguist { Example, Theory }
import ./page
import ./player { Player, down, right, up }
import ./posting { Posting }
import ./puzzle { Seed }
import ./sight { Sight, Tile }
import ./statement { Statement }

// Returns the last row above `below` that begins with an example's number.
fn heading_above(view: Sight, below: Size) -> Size? {
  for row in reverse 0..below {
    if view.line(row).trim().get(0) is some('1'..='9') { return row }
  }

  none
}

// Moves the cursor from the first tile of any example to that of example 1.
fn go_to_start(edit officer: Player) {
  loop {
    view = officer.look()
    chosen = view.tiles().first_where(tile => tile.style == page.chosen_tile)
      else panic("the cursor is out of sight:\n{officer.screen}")
    top = heading_above(view, chosen.row)
      else panic("the translation is out of sight:\n{officer.screen}")
    if view.line(top).trim().starts_with("1 ") { return }
    officer.press(up)
  }
}

// Walks the cursor once around the casebook, from its first tile, and copies down what it passes.
pub fn read_casebook(edit officer: Player) -> List<Example> {
  go_to_start(edit officer)
  var casebook = List<Example>()
  loop {
    view = officer.look()
    tiles = view.tiles()
    at = tiles.find_where(tile => tile.style == page.chosen_tile)
      else panic("the cursor is out of sight:\n{officer.screen}")
    chosen = tiles[at]
    if heading_above(view, chosen.row) is some(top) {
      heading = view.part(top, chosen.row).prose()
      if not heading.starts_with("{casebook.size} ") {
        if heading.starts_with("1 ") and not casebook.is_empty() { return casebook }
        expect heading.starts_with("{casebook.size + 1} The ")
        casebook.push(Example {
          english: "{heading.trim_prefix("{casebook.size + 1} ").cut('.').0}.",
          faces: [],
        })
      }
    }

    // The cursor goes through the tiles in the order that they're shown.
    edit faces = casebook[casebook.size - 1].faces
    to_the_left = tiles[..at].filter(tile => tile.row == chosen.row).map(tile => tile.face)
    expect faces.last_items(to_the_left.size) == to_the_left
    faces.push(chosen.face)
    officer.press(right)
  }
}

// Returns every theory that fits the casebook. They all agree on the words and the idiom.
pub fn study(edit officer: Player) -> List<Theory> {
  fitting = linguist.theories(read_casebook(edit officer))
  first = fitting.first() else panic("no theory fits the casebook")
  for theory in fitting { expect Theory { ..theory, rules: first.rules } == first }
  fitting
}

pub data Offer { key: Text, label: Text, style: Style }

// Reads the list of meanings, which has to be open, and to have nothing but keys and their labels.
pub fn read_meanings(officer: Player) -> List<Offer> {
  pieces =
    officer.look().cut("What does").1.rows[1..].join([]).filter(piece => not piece.text.is_blank())
  pieces.chunks(2).map(pair => {
    [key, label] = pair else panic("a key has no meaning:\n{officer.screen}")
    expect key.style == page.accent and label.style != page.accent
    Offer { key: key.text, label: label.text.trim(), style: label.style }
  })
}

// `brief` is the part that gives the sentence to translate.
pub data DeskSight { brief: Sight, answer: List<Tile>, tray: List<Tile> }

pub fn read_desk(edit officer: Player) -> DeskSight {
  (brief, rest) = officer.read_page().cut("Your translation")
  (answer, tray) = rest.cut("Press a letter")
  DeskSight { brief, answer: answer.tiles(), tray: tray.tiles() }
}

pub fn DeskSight.is_into_english(self) -> Bool { @brief.prose().contains("into English") }

// Returns the sentence that's to be translated, as it's printed.
pub fn DeskSight.given(self) -> Text {
  if @is_into_english() { return linguist.print(@brief.faces()) }
  prose = @brief.prose()
  "The {prose.split_text("The ").last() else panic("there's no sentence in {prose}")}"
}

pub fn DeskSight.meaning(self, theory: Theory) -> Statement? {
  if @is_into_english() { theory.hear(@brief.faces()) } else { linguist.understand(@given()) }
}

// Returns the tiles that say this in the language that the desk wants.
pub fn DeskSight.tiles_for(self, theory: Theory, meant: Statement) -> List<Text>? {
  if not @is_into_english() { return theory.say(meant) }
  linguist.english_rules().write(meant).map(word => word.label())
}

pub fn DeskSight.keys_for(self, faces: [Text]) -> Text {
  faces
    .map(
      face => (@tray.first_where(tile => tile.face == face) else panic("{face} isn't offered")).key
    )
    .join("")
}

// Lays the tiles that have these faces, as in "king sell goose".
pub fn lay(edit officer: Player, row: Str) {
  officer.press(read_desk(edit officer).keys_for(row.words().map(face => "{face}")))
}

pub data Outcome {
  is_cleared: Bool,
  translated_back: Text,
  glosses: List<Text>,
  stories: List<Text>,
}

// Lays a row on an empty desk, hands it in and reads the verdict. The screen has to be wide enough
// that the translation and each story take one line.
pub fn hand_in(edit officer: Player, row: Str) -> Outcome {
  lay(edit officer, row)
  officer.press("\r")
  view = officer.look()
  expect view.faces().join(" ") == row
  Outcome {
    is_cleared: officer.sees("CLEARED"),
    translated_back: view.cut("Translated back: ").1.line(0).trim_prefix(" Translated back: "),
    glosses: view.tiles().map(tile => tile.note),
    stories: view.rows.join([])
      .filter(piece => piece.style == Style { color: :yellow })
      .map(piece => piece.text),
  }
}

// Answers the arrival at the desk, on which every theory has to agree, and calls the next.
pub fn translate(edit officer: Player, theories: [Theory]) {
  seen = read_desk(edit officer)
  answers = theories.map(theory => seen.tiles_for(theory, try seen.meaning(theory)))
  answer = answers[0] else panic("the casebook doesn't teach {seen.given()}")
  expect answers.all(other => other == answer)

  officer.press(seen.keys_for(answer))
  expect read_desk(edit officer).answer.map(tile => tile.face) == answer
  officer.press("\r")
  expect officer.sees("CLEARED")
  officer.press("\r")
}

// Plays from the casebook's first tile to the report, and studies again whenever a boat is in.
pub fn play_shift(edit officer: Player) {
  var has_marked = false
  while officer.sees("○") {
    theories = study(edit officer)
    if not has_marked and theories[0].saying is some(saying) {
      officer.press("{down.repeat(saying.odd_one)}i")
      has_marked = true
    }

    officer.press("\t")
    while officer.sees("○") and not officer.sees("boat is in.") {
      translate(edit officer, theories)
    }
  }
}

test "the screen alone is enough for a perfect shift, with nothing to guess" (
  posting: Posting,
  seed: Seed,
) {
  set_time_limit(120s)
  var officer = Player.new(posting, seed)
  play_shift(edit officer)
  expect officer.sees("Ambassador at Large")
}

// These are all the fresh seeds whose first full set of clues has a sentence twice.
test "a casebook that drew a repeat has different examples, and leaves nothing to guess" {
  set_time_limit(120s)
  (posting, seed) = each(
    (Posting.footbridge, 4751),
    (Posting.footbridge, 225451),
    (Posting.footbridge, 439212),
    (Posting.footbridge, 792508),
    (Posting.footbridge, 868119),
    (Posting.harbor, 432852),
    (Posting.terminal, 208552),
  )

  var officer = Player.new(posting, seed)
  casebook = read_casebook(edit officer)
  expect Set.of(casebook.map(example => example.english)).size == posting.total().examples
  play_shift(edit officer)
  expect officer.sees("Ambassador at Large")
}
