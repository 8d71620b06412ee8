// The notebook, as the player sees it. What's on the screen has to follow from the player's own
// links and from the English, and never from what a tile really means.
import extra/tui { Style }
import ./linguist
import ./newcomer { Offer }
import ./page
import ./player { Player, backspace, escape, large, right }
import ./posting { Boat, Posting }
import ./puzzle { Seed }
import ./sight { Sight }

// How far to move the cursor, and which of the offered meanings to link its tile to.
type Move = Int where 0 <= it <= 9
type Guesses = List<(Move, u8)> where it.size <= 12

fn chosen_face(officer: Player) -> Text {
  chosen = officer.look().tiles().first_where(tile => tile.style == page.chosen_tile)
  (chosen else panic("the cursor is out of sight")).face
}

// Makes these links by the keys, and returns the label that each tile should have under it.
fn guess(edit officer: Player, guesses: Guesses) -> Map<Text, Text> {
  var links = Map<Text, Text>()
  for (steps, choice) in guesses {
    officer.press("{right.repeat(steps)}\r")
    offered = newcomer.read_meanings(officer)
    Offer { key, label, .. } = offered[choice % offered.size]
    links.retain((_, linked) => linked != label)
    links[chosen_face(officer)] = label
    officer.press(key)
  }

  links
}

// Returns each example's rows, with the labels of the meanings that its English has.
fn examples_in(officer: Player, rules: linguist.Rules) -> List<(Sight, List<Text>)> {
  view = officer.look()
  tops = view.tiles().map(tile => tile.row - 1)
  Set.of(tops).keys().map(top => {
    meant = linguist.understand(view.line(top).trim()[2..].trim())
    (view.part(top, top + 3), rules.write(meant).map(word => word.label()))
  })
}

test "the casebook only marks a link where the English lacks its meaning" (
  posting: Posting,
  boat: Boat,
  seed: Seed,
  guesses: Guesses,
) {
  set_time_limit(120s)
  var officer = Player.at_boat(posting, boat, seed, large)
  rules = newcomer.study(edit officer)[0].rules
  links = guess(edit officer, guesses)

  examples = examples_in(officer, rules)
  expect examples.size == posting.by(boat).examples
  for (view, labels) in examples {
    // A right link and a wrong one have the same look.
    var expected = List<tui.Run>()
    for face in view.faces() {
      expected.push(match links.get(face) {
        none => page.run("·", page.faint)
        some(label) if labels.has(label) => page.run(label, Style { color: :green })
        some(label) => page.run("{label}?", Style { color: :red, bold: true })
      })
    }

    expect sight.marks(view.rows[2]) == sight.marks(expected)
  }

  chosen = chosen_face(officer)
  expect officer.look()
    .tiles()
    .all(tile => (tile.style == page.foreign_tile) == (tile.face != chosen))
}

test "the line below the casebook names the chosen tile and its examples, but not its meaning" (
  posting: Posting,
  boat: Boat,
  seed: Seed,
  steps: Move,
) {
  var officer = Player.at_boat(posting, boat, seed, large)
  casebook = newcomer.read_casebook(edit officer)
  officer.press(right.repeat(steps))
  face = chosen_face(officer)
  var numbers = List<Text>()
  for at, example in casebook {
    if example.faces.has(face) { numbers.push("{at + 1}") }
  }

  noun = if numbers.size == 1 { "example" } else { "examples" }
  expect officer.sees("─ {face} is in {noun} {numbers.join(", ")}. ─")
  officer.press("\r")
  expect officer.sees("─ What does {face} mean? Press its letter, or Esc. ─")
}

test "the meanings on offer are the same for every tile of an example" (
  posting: Posting,
  boat: Boat,
  seed: Seed,
  guesses: Guesses,
) {
  set_time_limit(120s)
  var officer = Player.at_boat(posting, boat, seed, large)
  rules = newcomer.study(edit officer)[0].rules
  taken = guess(edit officer, guesses).values()
  officer.press("\r")
  first = newcomer.read_meanings(officer)

  for _ in 0..12 {
    (_, labels) = examples_in(officer, rules)
        .first_where(((view, _)) => view.tiles().any(tile => tile.style == page.chosen_tile))
      else panic("the cursor is out of sight")
    expect newcomer.read_meanings(officer) == first.map(offer => {
      is_likely = labels.has(offer.label)
      free = Style { bold: is_likely, underline: is_likely }
      Offer { ..offer, style: if taken.has(offer.label) { page.faint } else { free } }
    })

    officer.press("{escape}{right}\r")
  }
}

test "the desk shows only the player's links, and no verdict depends on them" (
  posting: Posting,
  boat: Boat,
  seed: Seed,
  guesses: Guesses,
) {
  set_time_limit(120s)
  var guesser = Player.at_boat(posting, boat, seed, large)
  var idler = Player.at_boat(posting, boat, seed, large)
  links = guess(edit guesser, guesses)
  guesser.press("i\t")
  idler.press("\t")

  var trays = List<List<Text>>()
  for _ in 0..4 {
    seen = newcomer.read_desk(edit guesser)
    for tile in seen.brief.tiles() + seen.tray {
      expect tile.note
        == if tile.style == page.english_tile { "" } else { links.get(tile.face) else "·" }
    }

    trays.push(seen.tray.map(tile => tile.face))
    if not seen.is_into_english() { expect trays[trays.size - 1].is_sorted() }

    // First the right answer with two tiles too many, and then the right answer.
    guesser.lay(guesser.model_answer())
    idler.lay(idler.model_answer())
    for (keys, stamp) in [("aa\r", "MIX-UP"), ("\r{backspace}{backspace}\r", "CLEARED")] {
      guesser.press(keys)
      idler.press(keys)
      expect guesser.sees(stamp) and guesser.look() == idler.look()
    }

    guesser.press("\r")
    idler.press("\r")
  }

  // The tray says nothing about the answer.
  expect trays[0] == trays[2] and trays[1] == trays[3]
}
