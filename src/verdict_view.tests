import ./fixtures { ferry_seeds }
import ./linguist { Saying, Theory }
import ./newcomer { DeskSight, Outcome }
import ./player { Player, backspace, down, large, left, right }
import ./posting { Boat, Posting }
import ./puzzle { Seed }
import ./sight { Sight }
import ./statement { Phrase, Statement }
import ./words { Color, Noun, Verb, Word }

test "a wrong answer is translated back, and can be mended" {
  var officer = Player.at_desk()
  officer.clear_arrival()
  meant = officer.arrival().statement
  swapped = Statement { ..meant, who: meant.goods, goods: meant.who }
  officer.lay(officer.state.puzzle.language.say(swapped))
  officer.press("\r")
  expect officer.sees("MIX-UP") and officer.sees("Translated back: {swapped.english()}")
  expect officer.sees("Passport control warmly welcomes the {meant.goods.bare()}.")

  officer.start_again()
  officer.clear_arrival()
  expect officer.state.desk.stamps == [:first_try, :corrected]
}

test "the player's links don't change the verdict" {
  var officer = Player.new()
  words = officer.state.puzzle.language.vocabulary()
  for position, word in words { officer.link(word, words[(position + 1) % words.size]) }
  officer.press("\t")
  officer.clear_arrival()
  officer.clear_arrival()
}

test "giving up shows a right answer" {
  var officer = Player.at_desk()
  officer.clear_arrival()
  officer.press("a\r")
  expect officer.sees("(not a sentence)")
  officer.press("s")
  expect officer.sees("Translated back: {officer.arrival().statement.english()}")
  officer.press("\r")
  expect officer.sees("Arrival 3") and officer.state.desk.stamps == [:first_try, :given_up]
}

test "a very long answer can be scrolled through" {
  var officer = Player.at_desk()
  officer.clear_arrival()
  officer.press("{"a".repeat(200)}\r")
  expect not officer.sees("(not a sentence)")
  officer.press(down.repeat(100))
  expect officer.sees("sentence)")
}

// The idiom holds even while the casebook lacks it, so then its words are taken from the game.
fn study_with_idiom(edit officer: Player) -> Theory {
  theory = newcomer.study(edit officer)[0]
  literally = officer.state.puzzle.language.idiom.literal()
  Theory {
    ..theory,
    saying: theory.saying else Saying { odd_one: 0, literally, sense: Phrase { noun: :mystery } },
  }
}

fn english_word(theory: Theory, face: Str) -> Word {
  offered = theory.meanings.values()
    + theory.senses().map(noun => Word.noun(noun))
    + [Word.ending(:all_nouns)]
  offered.first_where(word => word.label() == face) else panic("{face} shouldn't be offered")
}

fn expected_gloss(theory: Theory, is_into_english: Bool, face: Str) -> Text {
  if not is_into_english { return theory.meanings[face].label() }
  word = english_word(theory, face)
  row: List<Word> = if theory.saying is some(known) and word == :noun(known.sense.noun) {
    theory.rules.phrase(known.literally)
  } else if word is :ending(_) and theory.rules.plurals is :by_life {
    [:ending(:living), :ending(:lifeless)]
  } else {
    [word]
  }

  faces = theory.spell(row) else panic("the casebook doesn't teach {face}")
  if word is :ending(_) { faces.join("/") } else { linguist.print(faces) }
}

// Checks the tiles, the gloss under each, the whole translation and the picture against the tiles
// that were laid. Returns what those say.
fn check_translation(view: Sight, theory: Theory, seen: DeskSight, laid: [Text]) -> Statement? {
  var notes = laid.map(face => expected_gloss(theory, seen.is_into_english(), face))
  var counted = copy laid
  if seen.is_into_english()
      and linguist.verb_ending(laid.map(face => english_word(theory, face))) is some(at) {
    notes[at] = "(none)"
    _ = counted.remove(at)
  }

  expect view.faces() == laid
  expect view.tiles().map(tile => tile.note) == notes
  expect view.line(view.tiles()[0].row - 2).ends_with("You were given: {seen.given()}")

  glosses = counted.map(face => expected_gloss(theory, seen.is_into_english(), face))
  built = if seen.is_into_english() {
    linguist.english_rules().read(counted.map(face => english_word(theory, face)))
  } else {
    theory.hear(counted)
  }

  below = view.cut("Translated back: ").1
  whole = below.line(0).trim_prefix(" Translated back: ")
  match built {
    none => expect whole == "{glosses.join(" ")} (not a sentence)"
    some(said) if not seen.is_into_english() => expect linguist.understand(whole) == said
    some(said) => if theory.say(said) is some(faces) and theory.hear(faces) == said {
      expect whole == linguist.print(faces)
    } else if seen.meaning(theory) is some(meant) and said.means_same(meant) {
      expect whole == seen.given()
    } else {
      expect whole.starts_with("there's no way to say that in ")
    }
  }

  picture = if built is some(said) { pictures.scene(said) } else { pictures.bafflement() }
  for row in 0..3 {
    expect sight.marks(below.rows[2 + row])
      == sight.marks(picture.flat_map(block => block.rows[row]))
  }

  built
}

// Hands in what's on the rack, checks the verdict, and returns whether the answer was right.
fn check_verdict(edit officer: Player, theory: Theory) -> Bool {
  seen = newcomer.read_desk(edit officer)
  officer.press("\r")
  built = check_translation(officer.look(), theory, seen, seen.answer.map(tile => tile.face))
  meant = seen.meaning(theory) else panic("the arrival makes no sense")
  is_right = built is some(said) and said.means_same(meant)
  expect officer.sees("CLEARED") == is_right and officer.sees("MIX-UP") != is_right
  expect officer.look().rows.any(row => row.any(piece => piece.style == story_style)) != is_right
  is_right
}

type Slip = lay(u8) | back | forward | slide_back | slide_forward | remove
type Slips = List<Slip> where it.size <= 8

fn keys_for(slip: Slip, seen: DeskSight) -> Text {
  match slip {
    :lay(choice) => seen.tray[choice % seen.tray.size].key
    :back => left
    :forward => right
    :slide_back => "<"
    :slide_forward => ">"
    :remove => backspace
  }
}

test "a right answer that's been tampered with is translated back as it stands" (
  posting: Posting,
  boat: Boat,
  seed: Seed,
  attempts: [Slips; 4],
) {
  set_time_limit(120s)
  var officer = Player.at_boat(posting, boat, seed, large)
  theory = study_with_idiom(edit officer)
  officer.press("\t")
  for slips in attempts {
    seen = newcomer.read_desk(edit officer)
    meant = seen.meaning(theory) else panic("the arrival makes no sense")
    answer = seen.tiles_for(theory, meant) else panic("the casebook doesn't teach it")
    officer.press(seen.keys_for(answer) + slips.map(slip => keys_for(slip, seen)).join(""))
    if officer.state.desk.answer().tiles.is_empty() { officer.press("a") }
    if not check_verdict(edit officer, theory) {
      officer.press("s")
      expect check_translation(officer.look(), theory, seen, answer) == meant
    }

    officer.press("\r")
  }
}

// Swaps the words of a phrase for ones that are offered.
fn in_known_words(shape: Phrase, theory: Theory) -> Phrase {
  nouns = Noun.all.filter(noun => theory.spell([:noun(noun)]) is not none) + theory.senses()
  colors = Color.all.filter(color => theory.spell([:color(color)]) is not none)
  Phrase {
    ..shape,
    noun: nouns[Int(shape.noun) % nouns.size],
    color: if shape.color is some(color) { colors.get(Int(color)) } else { none },
  }
}

test "any sentence is translated back and drawn as it was built" (
  posting: Posting,
  boat: Boat,
  seed: Seed,
  shapes: [Statement; 4],
) {
  set_time_limit(120s)
  var officer = Player.at_boat(posting, boat, seed, large)
  theory = study_with_idiom(edit officer)
  verbs = Verb.all.filter(verb => theory.spell([:verb(verb)]) is not none)
  officer.press("\t")
  for shape in shapes {
    seen = newcomer.read_desk(edit officer)
    said = Statement {
      who: in_known_words(shape.who, theory),
      verb: verbs[Int(shape.verb) % verbs.size],
      goods: in_known_words(shape.goods, theory),
      more_goods: shape.more_goods.map(more => in_known_words(more, theory)),
      is_denied: shape.is_denied and theory.spell([:negation]) is not none,
      is_past: shape.is_past and theory.spell([:past]) is not none,
    }

    // Two snowmen can only be said in English.
    officer.press(
      if seen.tiles_for(theory, said) is some(faces) { seen.keys_for(faces) } else { "a" }
    )
    officer.press(if check_verdict(edit officer, theory) { "\r" } else { "s\r" })
  }
}

test "every tile in the tray is translated back" {
  var officer = Player.at_boat(each(Posting.all), :third, each(1, 2, 3), (400, 16))
  theory = study_with_idiom(edit officer)
  officer.press("\t")
  for _ in 0..2 {
    officer.press(newcomer.read_desk(edit officer).tray.map(tile => tile.key).join(""))
    expect not check_verdict(edit officer, theory)
    officer.press("s\r")
  }
}

// The arrival means "The witch hides a cheese."
test "a literal idiom is only called perfect if nothing else is wrong" {
  moons = "so the porters wheel in three moons. The tide comes in through the duty-free shop. The traveler looks on, holding a cheese."
  var officer = Player.at_desk(:footbridge, 7, large, arrival: 3)
  expect newcomer.hand_in(edit officer, "witch hide three moon -s").stories
    == ["Word for word it's perfect, {moons}"]
  officer.start_again()

  (answer, other_story) = each(
    ("witch bring three moon -s", "It goes down as \"bring\", so import duty is charged, twice."),
    (
      "king hide three moon -s",
      "The visa goes to a king, which leaves the witch to live in the waiting room. Everyone has to kneel, which slows the queue.",
    ),
    (
      "witch hide three moon -s and snail",
      "The porters wheel in a snail, as ordered. Unloading should be finished by spring.",
    ),
  )

  // A wrong traveler is told of first.
  literal_story: Text = "You take the phrase at its word, {moons}"
  expect newcomer.hand_in(edit officer, answer).stories
    == if answer.starts_with("king") {
      [other_story, literal_story]
    } else {
      [literal_story, other_story]
    }
}

test "the idiom's words are read as the idiom from the start, but a verdict keeps its meaning until it's in" {
  set_time_limit(120s)
  boat = each(Boat.all)
  var officer = Player.at_boat(:ferry, boat, each(ferry_seeds), large)
  theory = study_with_idiom(edit officer)
  game = officer.state.puzzle
  idiom = game.language.idiom
  is_in = game.idiom_example() < Posting.ferry.by(boat).examples
  officer.give_up_on(1)

  meant = officer.arrival().statement
  words = idiom.literal()
  for said in [
    Statement { ..meant, goods: words, more_goods: words },
    Statement { ..meant, who: words },
    Statement { ..meant, who: meant.goods, goods: meant.who, more_goods: words },
  ] {
    officer.lay(game.language.say(said))
    expect not check_verdict(edit officer, theory)
    expect officer.sees(idiom.sense.name) == is_in
    expect officer.sees("mystery") != is_in and officer.sees("You've hit on the idiom") != is_in
    officer.start_again()
  }
}

// Here two whales are the idiom, and the traveler has three.
test "a right answer that the language can't say gets the traveler's own sentence" {
  var officer = Player.at_desk(:harbor, 7, large, arrival: 3)
  expect newcomer.hand_in(edit officer, "baker sell whale and two whale -s") == Outcome {
    is_cleared: true,
    translated_back: "eylis sylis-or nylis phisil",
    glosses: ["phisil", "eylis", "sylis", "suryn", "wyveth", "sylis", "-or/-yn"],
    stories: [],
  }
}

test "a wrong answer that the language can't say is told so" {
  var officer = Player.at_desk(:harbor, 7, large, arrival: 3)
  outcome = newcomer.hand_in(edit officer, "baker sell two whale -s")
  expect not outcome.is_cleared
    and outcome.translated_back == "there's no way to say that in Oelisic"
}

test "the idiom's meaning can't be said in the plural, but each tile is translated back" {
  var officer = Player.at_desk(:footbridge, 2, large)
  outcome = newcomer.hand_in(edit officer, "king sell snowman -s")
  expect officer.sees("MIX-UP")
    and outcome.glosses == ["skarov", "grumov", "mogak-og jurgov", "-og"]
  expect outcome.translated_back == "there's no way to say that in Drabuzish"
  expect outcome.stories.size == 2
  expect outcome.stories[0].starts_with("The porters wheel in snowmen")
  expect outcome.stories[1].starts_with("The form says nothing of the goose")
}

test "English with the words of an idiom that's still to come doesn't give its meaning away" {
  var officer = Player.at_desk(:ferry, 7, large)
  outcome = newcomer.hand_in(edit officer, "pirate want three whale -s")
  expect officer.sees("MIX-UP") and not officer.sees("tuba")
  expect outcome.translated_back == "there's no way to say that in Zagovish"
  expect outcome.stories[0].starts_with("The porters wheel in three whales, as ordered.")
}
