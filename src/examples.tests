// These tests play a careful reader, who has only the printed examples to go on.
import ./fixtures { english_tiles, testish }
import ./grammar { Grammar, Order, Side, english }
import ./language { Language }
import ./posting { Posting }
import ./words { Noun, Verb, Word }

fn printed_words(statement: Statement) -> List<Text> {
  statement.english().replace(".", "").words().map(word => "{word}")
}

// Returns whether a reader would see this meaning in the English translation.
fn is_in_translation(meaning: Word, statement: Statement) -> Bool {
  printed = printed_words(statement)
  match meaning {
    :noun(noun) => printed.has(noun.name) or printed.has(noun.plural)
    :verb(verb) => printed.has(verb.name) or printed.has("{verb.name}s") or printed.has(verb.past)
    :past => printed.has("did") or Verb.all.any(verb => printed.has(verb.past))
    :ending(ending) => Noun.all.any(noun => {
      printed.has(noun.plural) and (ending is :all_nouns or noun.is_alive == (ending is :living))
    })
    :color(_) | :number(_) | :conjunction | :negation => printed.has(meaning.label())
  }
}

fn drawn(posting: Posting, seed: Int) -> (Cast, List<Statement>) {
  var rng = random.new(seed)
  cast = Cast.new(posting, edit rng)
  (cast, choose(cast, edit rng))
}

fn literal_ones(cast: Cast, examples: [Statement]) -> List<Statement> {
  examples.filter(example => not example.mentions(cast.language.idiom.meaning()))
}

test "each tile has just one meaning that fits the translations" (posting: Posting, seed: Int) {
  (cast, examples) = drawn(posting, seed)
  language = cast.language
  literal = literal_ones(cast, examples)
  for tile in language.vocabulary() {
    expect literal.any(example => language.say(example).has(tile))
    fitting = language.vocabulary().filter(meaning => {
      literal.all(example => language.say(example).has(tile) == is_in_translation(meaning, example))
    })

    expect fitting == [tile]
  }
}

test "just one grammar fits the examples" (posting: Posting, seed: Int) {
  (cast, examples) = drawn(posting, seed)
  actual = cast.language.grammar
  literal = literal_ones(cast, examples)

  // A posting with no colors, or no "not", has no rule for them to find.
  for order in Order.all {
    for numbers in Side.all {
      for colors in Side.all.filter(side => posting.total().colors > 0 or side == actual.colors) {
        for negation in Side.all.filter(
          side => posting.total().has_negation or side == actual.negation
        ) {
          rival = Grammar { ..actual, order, numbers, colors, negation }
          expect literal.all(example => rival.write(example) == actual.write(example))
            == (rival == actual)
        }
      }
    }
  }
}

test "just one example doesn't match its translation word for word" (posting: Posting, seed: Int) {
  (cast, examples) = drawn(posting, seed)
  expect examples.size == posting.total().examples
  expect examples.count(example => {
    cast.language.say(example).any(tile => not is_in_translation(tile, example))
  }) == 1
}

// These show every word of Testish but the past, each apart from the others.
const word_lessons: List<Str> = [
  "baker bring goat",
  "witch sell hat",
  "baker -s sell moon",
  "witch bring two hat -s",
  "baker bring three hat -s",
  "witch not bring goat",
  "baker sell red hat and moon",
  "witch sell red goat",
]

fn testish_without(labels: Str) -> Language {
  var language = testish()
  unused = english_tiles(labels)
  language.spellings.by_word.retain((word, _) => not unused.has(word))
  language
}

fn gaps_in(rows: [Str], language: Language? = none) -> Int {
  cast = Cast {
    posting: :terminal,
    language: language else testish_without("-ed"),
    travelers: [:baker, :witch],
    goods: [:goat, :hat, :moon],
    animal: :goat,
    verbs: [:bring, :sell],
    colors: [:red],
  }

  count_gaps(cast, rows.map(row => english.read(english_tiles(row))))
}

test "it's a gap if no phrase has both a number and a color, or if no animals are declared" {
  both = "witch sell two red hat -s"
  animals = "baker sell goat -s"
  expect gaps_in(word_lessons + [both, animals]) == 0
  expect gaps_in(word_lessons + [animals]) == 1
  expect gaps_in(word_lessons + [animals, "witch sell red hat -s and two moon -s"]) == 1
  expect gaps_in(word_lessons + [both]) == 1
  expect gaps_in(word_lessons + [both, "baker -s sell goat and moon -s"]) == 1
}

test "it's a gap if the past is never seen with \"not\", or never without" {
  lessons = word_lessons + ["witch sell two red hat -s", "baker sell goat -s"]
  (denied, affirmed) = ("baker not sell -ed hat", "witch bring -ed moon")
  expect gaps_in(lessons + [denied, affirmed], testish()) == 0
  expect gaps_in(lessons + [denied], testish()) == 1
  expect gaps_in(lessons + [affirmed], testish()) == 1
}

test "it's a gap if a word is never seen, or never apart from another" {
  affirmed = word_lessons.filter(row => not row.contains("not"))
    + ["witch sell two red hat -s", "baker sell goat -s"]
  expect gaps_in(affirmed) == 1
  expect gaps_in(affirmed + ["witch not bring goat"]) == 0

  // Here "not" and "and" are only ever seen together.
  unjoined = affirmed.filter(row => not row.contains("and"))
  expect gaps_in(unjoined + ["baker not sell red hat and moon"]) == 1
}

// A game's language is too large for a drawn seed to meet a repeat, so this takes part of Testish.
test "no sentence is chosen twice, even when there are few to choose from" (seed: Int) {
  cast = Cast {
    posting: :harbor,
    language: testish_without("moon sell red not -ed"),
    travelers: [:baker, :witch],
    goods: [:goat, :hat],
    animal: :goat,
    verbs: [:bring],
    colors: [],
  }

  var rng = random.new(seed)
  printed = choose(cast, edit rng).map(example => example.english())
  expect Set.of(printed).size == Posting.harbor.total().examples
}
