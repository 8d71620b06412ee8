// The Night Ferry, as the player sees it.
import ./linguist { Example }
import ./newcomer
import ./page
import ./player { Columns, Player, Rows, down, up }
import ./puzzle { Seed }

// Wide and tall enough that nothing wraps or scrolls.
const large: (Int, Int) = (200, 70)

// Returns the labels of the meanings that the casebook's English has.
fn labels_in(casebook: [Example], rules: linguist.Rules) -> Set<Text> {
  Set.of(
    casebook.flat_map(
      example => rules.write(linguist.understand(example.english)).map(word => word.label())
    )
  )
}

fn listed_meanings(edit officer: Player) -> Set<Text> {
  officer.press("\r")
  pieces =
    officer.look().cut("What does").1.rows[1..].join([]).filter(piece => piece.style != page.accent)
  officer.press("\x1b")
  Set.of(pieces.filter(piece => not piece.text.is_blank()).map(piece => "{piece.text.trim()}"))
}

fn tray_faces(edit officer: Player) -> Set<Text> {
  Set.of(newcomer.read_desk(edit officer).tray.map(tile => tile.face))
}

test "the list of meanings and both trays have just what the examples so far show" (seed: Seed) {
  set_time_limit(120s)
  var officer = Player.new(:ferry, seed)
  expect officer.sees(" {"○".repeat(12)} ") and not officer.sees("boat")
  for boat, count in [6, 10, 14] {
    casebook = newcomer.read_casebook(edit officer)
    english = labels_in(casebook, linguist.english_rules())
    expect casebook.size == count
    expect english.has("not") == (boat > 0) and english.has("-ed") == (boat > 1)
    expect ["blue", "gold", "green", "red"].any(color => english.has(color)) == (boat > 0)
    expect listed_meanings(edit officer)
      == labels_in(casebook, linguist.Rules { ..linguist.english_rules(), plurals: :by_life })

    officer.press("\t")
    for _ in 0..2 {
      expect tray_faces(edit officer) == english
      officer.give_up_on(1)
      expect tray_faces(edit officer) == Set.of(casebook.flat_map(example => example.faces))
      officer.give_up_on(1)
    }
  }
}

// Returns the text of the first six examples, with the notes under their tiles.
fn first_six(officer: Player) -> Text {
  prose = officer.look().cut("1  The").1.prose()
  prose.cut_text("─").0.replace("[", " ").replace("]", " ").words().list().join(" ")
}

test "a boat comes in once the last arrival has left, and the notebook stays as it was" (
  seed: Seed,
) {
  set_time_limit(120s)
  var officer = Player.new(:ferry, seed, large)
  officer.link(:number(:two), :number(:three))
  officer.go_to(:conjunction)
  officer.press("h{up.repeat(officer.state.cursor.example)}{down}i")
  (notes, before) = (copy officer.state.notes, first_six(officer))
  expect before.contains("★ idiom") and notes.links.size == 2 and notes.suspect == 1

  officer.clear_arrivals(3)
  for keys in ["a\r", "s"] {
    officer.press("{keys}\t")
    expect officer.sees("6  The") and not officer.sees("7  The") and not officer.sees("boat")
    officer.press("\t")
  }

  officer.press("\r")
  expect officer.sees("The second boat is in.")
    and officer.sees("10  The")
    and not officer.sees("11  The")
  expect first_six(officer) == before and officer.state.notes == notes
  officer.press("\t")
  expect officer.sees("Arrival 5.")

  officer.clear_arrivals(4)
  expect officer.sees("The third boat is in.") and not officer.sees("second boat")
  expect officer.sees("14  The") and officer.state.notes == notes
}

test "on any screen, the casebook opens at the first new example and says which boat is in" (
  seed: Seed,
  size: (Columns, Rows),
) {
  set_time_limit(120s)
  for screen in [size, (40, 12)] {
    var officer = Player.new(:ferry, seed, screen)
    for (name, first) in [("second", 6), ("third", 10)] {
      // A link that clashes makes the line below the casebook longer.
      tile = officer.state.puzzle.language.say(officer.state.puzzle.examples[first])[0]
      officer.state.notes.link(tile, :noun(officer.state.puzzle.language.idiom.sense))
      officer.give_up_on(4)
      below = officer.look().cut("The {name} boat is in.").1
      expect below.prose()
        .contains("{first + 1} {officer.state.puzzle.examples[first].english()} [")
    }
  }
}
