// The Night Ferry, as the player sees it.
import ./linguist { Example }
import ./newcomer { hand_in }
import ./player { Columns, Player, Rows, down, escape, large, up }
import ./puzzle { Seed }
import ./statement { Statement }
import ./words { Word }

// Returns the labels of the meanings that the casebook's English has.
fn labels_in(casebook: [Example], rules: linguist.Rules) -> Set<Text> {
  Set.of(
    casebook.flat_map(
      example => rules.write(linguist.understand(example.english)).map(word => word.label())
    )
  )
}

fn tray_faces(edit officer: Player) -> Set<Text> {
  Set.of(newcomer.read_desk(edit officer).tray.map(tile => tile.face))
}

test "the list of meanings and both trays have just what the examples so far show" (seed: Seed) {
  set_time_limit(120s)
  var officer = Player.new(:ferry, seed)
  expect officer.sees(" {"○".repeat(12)} ") and not officer.sees("boat")
  for boat, count in [6, 10, 14] {
    casebook = newcomer.read_casebook(edit officer)
    english = labels_in(casebook, linguist.english_rules())
    expect casebook.size == count
    expect english.has("not") == (boat > 0) and english.has("-ed") == (boat > 1)
    expect ["blue", "gold", "green", "red"].any(color => english.has(color)) == (boat > 0)

    officer.press("\r")
    expect Set.of(newcomer.read_meanings(officer).map(offer => offer.label))
      == labels_in(casebook, linguist.Rules { ..linguist.english_rules(), plurals: :by_life })

    officer.press("{escape}\t")
    for _ in 0..2 {
      expect tray_faces(edit officer) == english
      officer.give_up_on(1)
      expect tray_faces(edit officer) == Set.of(casebook.flat_map(example => example.faces))
      officer.give_up_on(1)
    }
  }
}

// Returns the text of the first six examples, with the notes under their tiles.
fn first_six(officer: Player) -> Text {
  prose = officer.look().cut("1  The").1.prose()
  prose.cut_text("─").0.replace("[", " ").replace("]", " ").words().list().join(" ")
}

test "a boat comes in once the last arrival has left, and the notebook stays as it was" (
  seed: Seed,
) {
  set_time_limit(120s)
  var officer = Player.new(:ferry, seed, large)
  officer.link(:number(:two), :number(:three))
  officer.go_to(:conjunction)
  officer.press("h{up.repeat(officer.state.cursor.example)}{down}i")
  (notes, before) = (copy officer.state.notes, first_six(officer))
  expect before.contains("★ idiom") and notes.links.size == 2 and notes.suspect == 1

  officer.clear_arrivals(3)
  for keys in ["a\r", "s"] {
    officer.press("{keys}\t")
    expect officer.sees("6  The") and not officer.sees("7  The") and not officer.sees("boat")
    officer.press("\t")
  }

  officer.press("\r")
  expect officer.sees("The second boat is in.")
    and officer.sees("10  The")
    and not officer.sees("11  The")
  expect first_six(officer) == before and officer.state.notes == notes
  officer.press("\t")
  expect officer.sees("Arrival 5.")

  officer.clear_arrivals(4)
  expect officer.sees("The third boat is in.") and not officer.sees("second boat")
  expect officer.sees("14  The") and officer.state.notes == notes
}

test "on any screen, the casebook opens at the first new example and says which boat is in" (
  seed: Seed,
  size: (Columns, Rows),
) {
  set_time_limit(120s)
  for screen in [size, (40, 12)] {
    var officer = Player.new(:ferry, seed, screen)
    for (name, first) in [("second", 6), ("third", 10)] {
      // A link that clashes makes the line below the casebook longer.
      tile = officer.state.puzzle.language.say(officer.state.puzzle.examples[first])[0]
      officer.state.notes.link(tile, :noun(officer.state.puzzle.language.idiom.sense))
      officer.give_up_on(4)
      below = officer.look().cut("The {name} boat is in.").1
      expect below.prose()
        .contains("{first + 1} {officer.state.puzzle.examples[first].english()} [")
    }
  }
}

// Returns the row for this statement, in the language that the desk wants.
fn row_for(officer: Player, said: Statement) -> Text {
  officer.faces_of(
    if officer.arrival().direction is :into_english {
      linguist.english_rules().write(said)
    } else {
      officer.state.puzzle.language.say(said)
    }
  )
}

test "a wrong tense is a mix-up of its own, and a misplaced mark is no sentence" (seed: Seed) {
  set_time_limit(120s)
  var officer = Player.at_desk(:ferry, seed, large, arrival: 9)
  language = copy officer.state.puzzle.language
  var stories = Map<Bool, Text>()
  for _ in 0..4 {
    arrival = officer.arrival()
    meant = arrival.statement
    other = Statement { ..meant, is_past: not meant.is_past }
    mistimed = hand_in(edit officer, row_for(officer, other))
    expect not mistimed.is_cleared and mistimed.stories.size == 1
    expect mistimed.stories[0].contains("tense")
    stories[meant.is_past] = mistimed.stories[0]
    officer.start_again()

    if arrival.direction is :into_english and meant.is_past {
      unmarked = language.say(meant).filter(tile => tile is not :past)
      expect mistimed.translated_back == language.spell_all(unmarked)

      right = linguist.english_rules().write(meant)
      misplaced = [Word.past] + right.filter(tile => tile is not :past)
      garbled = hand_in(edit officer, officer.faces_of(misplaced))
      expect garbled.glosses.size == right.size and garbled.glosses[0] == language.spell(:past)
      expect garbled.translated_back == "{garbled.glosses.join(" ")} (not a sentence)"
      officer.start_again()
    }

    expect hand_in(edit officer, row_for(officer, meant)).is_cleared
    officer.press("\r")
  }

  expect stories[true] != stories[false]
}

fn is_called_perfect(edit officer: Player, said: Statement) -> Bool {
  outcome = hand_in(edit officer, row_for(officer, said))
  expect not outcome.is_cleared
  officer.start_again()
  outcome.stories.any(story => story.contains("Word for word it's perfect"))
}

test "the idiom can go either side of other goods, and is only perfect word for word if all else is right" (
  seed: Seed,
  is_swapped: Bool,
) {
  set_time_limit(120s)
  var officer = Player.new(:ferry, seed, large)
  idiom = officer.state.puzzle.language.idiom
  at = officer.state.puzzle.arrivals.find_where(
    arrival => arrival.statement.has_goods(idiom.sense) and arrival.statement.more_goods is not none
  ) else panic("the idiom is never beside other goods")
  officer.give_up_on(at)
  officer.return_to_desk()

  meant = officer.arrival().statement
  goods = if is_swapped { meant.all_goods().reversed() } else { meant.all_goods() }
  right = Statement { ..meant, goods: goods[0], more_goods: goods[1] }
  literal = right.replacing(idiom.meaning(), idiom.literal())
  expect is_called_perfect(edit officer, literal)
  expect not is_called_perfect(edit officer, Statement {
    ..literal,
    goods: idiom.literal(),
    more_goods: none,
  })

  if at >= 8 {
    expect not is_called_perfect(edit officer, Statement { ..literal, is_past: not meant.is_past })
  }

  expect hand_in(edit officer, row_for(officer, right)).is_cleared
}

test "the screen alone is enough for a perfect shift in each of the first 100 seeds" {
  set_time_limit(120s)
  var officer = Player.new(:ferry, each(0..100), each((80, 24), (40, 12)))
  newcomer.play_shift(edit officer)
  expect officer.read_page().prose().contains("Ambassador at Large")
}
