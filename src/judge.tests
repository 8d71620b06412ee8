import ./back_translation
import ./fixtures { english_tiles, foreign_tiles, testish }
import ./idiom { Idiom }
import ./posting { Posting }
import ./puzzle { Puzzle, Seed }

const unsayable = "there's no way to say that in Testish"

fn with_note(wanted: Str) -> Arrival {
  Arrival { direction: :into_foreign, statement: english.read(english_tiles(wanted)) }
}

fn speaking(said: Str) -> Arrival {
  Arrival { direction: :into_english, statement: testish().hear(foreign_tiles(said)) }
}

fn in_testish(wanted: Str, answer: Str) -> Verdict {
  judge(testish(), with_note(wanted), foreign_tiles(answer))
}

fn in_english(said: Str, answer: Str) -> Verdict {
  judge(testish(), speaking(said), english_tiles(answer))
}

test "different tiles with the same meaning are accepted" {
  expect in_testish("baker bring goat and hat", "pano kapra kai chapo porta").is_right
  expect in_testish("baker bring goat and hat", "pano chapo kai kapra porta").is_right
  expect in_testish("baker bring two goat -s", "pano kapra kai kapra porta").is_right
  expect in_english("pano kapra kai chapo porta", "baker bring hat and goat").is_right
}

test "the idiom is right by its meaning, and wrong by its words" {
  expect in_testish("baker bring snowman", "pano tri luna -ko porta").is_right
  expect in_english("pano tri luna -ko porta", "baker bring snowman").is_right
  expect not in_english("pano tri luna -ko porta", "baker bring three moon -s").is_right
  expect not in_english("pano du luna -ko porta", "baker bring snowman").is_right
}

test "a wrong sentence is translated back as it was built" {
  verdict = in_testish("baker bring goat", "kapra -ni pano ruja porta ne")
  expect not verdict.is_right
  expect verdict.glosses == ["goat", "-s alive", "baker", "red", "bring", "not"]
  expect back_translation.text(testish(), with_note("baker bring goat"), verdict)
    == "The goats do not bring a red baker."
}

test "wrong English is translated back too" {
  verdict = in_english("pano kapra porta", "goat -s sell snowman")
  expect verdict.glosses == ["kapra", "-ni/-ko", "venda", "tri luna-ko"]
  expect back_translation.text(testish(), speaking("pano kapra porta"), verdict)
    == "kapra-ni tri luna-ko venda"
  snowmen = in_english("pano kapra porta", "baker bring snowman -s")
  expect back_translation.text(testish(), speaking("pano kapra porta"), snowmen) == unsayable
}

test "the tense is part of the meaning, and is translated back" {
  expect in_testish("baker not bring -ed goat", "pano kapra porta -ta ne").is_right
  verdict = in_english("pano kapra porta", "baker bring -ed goat")
  expect not verdict.is_right and verdict.glosses == ["pano", "porta", "-ta", "kapra"]
  expect back_translation.text(testish(), speaking("pano kapra porta"), verdict)
    == "pano kapra porta-ta"
}

// Those words always mean a snowman, so they aren't what the player built.
test "three real moons aren't translated back as the idiom" {
  given = each("pano tri luna -ko porta", "pano du luna -ko porta")
  verdict = in_english(given, "baker bring three moon -s")
  expect verdict.glosses == ["pano", "porta", "tri", "luna", "-ni/-ko"]
  expect back_translation.text(testish(), speaking(given), verdict) == unsayable
}

test "a right answer is translated back as it was put, unless that takes the idiom's words" {
  (idiom, expected) = each(
    (Idiom.pillow, "pano du luna-ko kai luna porta"),
    (Idiom.bicycle, "pano tri luna-ko porta"),
  )
  language = Language { ..testish(), idiom }
  arrival = Arrival { ..with_note("baker bring three moon -s"), direction: :into_english }
  answer = each("baker bring two moon -s and moon", "baker bring -s two moon -s and moon")
  verdict = judge(language, arrival, english_tiles(answer))
  expect verdict.is_right and back_translation.text(language, arrival, verdict) == expected
}

test "a row that's no sentence isn't mended" {
  verdict = in_testish("baker bring goat", "pano porta porta kapra")
  expect verdict.reading == :garbled(:jumbled) and not verdict.is_right
  expect verdict.glosses == ["baker", "bring", "bring", "goat"]
  expect back_translation.text(testish(), with_note("baker bring goat"), verdict)
    == "baker bring bring goat (not a sentence)"
}

test "a model answer is right, and is wrong with any one tile left out" (
  posting: Posting,
  seed: Seed,
) {
  game = Puzzle.new(posting, seed)
  for arrival in game.arrivals {
    tiles = model_answer(game.language, arrival)
    expect judge(game.language, arrival, tiles).is_right
    for at in 0..tiles.size {
      expect not judge(game.language, arrival, tiles[..at] + tiles[at + 1..]).is_right
    }
  }
}

test "reading an answer allows the verb's -s, as judging it does" {
  expect read(testish(), :into_english, english_tiles("baker sell -s goat"))
    == :sentence(english.read(english_tiles("baker sell goat")))
}

test "a verb's -s is for one traveler of any color, and only in English" {
  expect in_english("pano ruja kapra porta", "red baker bring -s goat").is_right
  expect in_english("du pano -ni kapra porta", "two baker -s bring -s goat").verb_ending is none
  expect in_testish("baker bring goat", "pano kapra porta -ni").reading == :garbled(:jumbled)
}
