// These tests play a careful reader, who has only the printed examples to go on.
import ./grammar { Grammar, Order, Side }
import ./posting { Posting }
import ./words { Noun, Word }

fn printed_words(statement: Statement) -> List<Text> {
  statement.english().replace(".", "").words().map(word => "{word}")
}

// Returns whether a reader would see this meaning in the English translation.
fn is_in_translation(meaning: Word, statement: Statement) -> Bool {
  printed = printed_words(statement)
  match meaning {
    :noun(noun) => printed.has(noun.name) or printed.has(noun.plural)
    :verb(verb) => printed.has(verb.name) or printed.has("{verb.name}s")
    :ending(ending) => Noun.all.any(noun => {
      printed.has(noun.plural) and (ending is :all_nouns or noun.is_alive == (ending is :living))
    })
    :color(_) | :number(_) | :conjunction | :negation => printed.has(meaning.label())
  }
}

fn drawn(posting: Posting, seed: Int) -> (Cast, List<Statement>) {
  var rng = random.new(seed)
  players = Cast.new(posting, edit rng)
  (players, choose(players, edit rng))
}

fn literal_ones(players: Cast, examples: [Statement]) -> List<Statement> {
  examples.filter(example => not example.mentions(players.language.idiom.meaning()))
}

test "each tile has just one meaning that fits the translations" (posting: Posting, seed: Int) {
  (players, examples) = drawn(posting, seed)
  language = players.language
  literal = literal_ones(players, examples)
  for tile in language.vocabulary() {
    expect literal.any(example => language.say(example).has(tile))
    fitting = language.vocabulary().filter(meaning => {
      literal.all(example => language.say(example).has(tile) == is_in_translation(meaning, example))
    })

    expect fitting == [tile]
  }
}

test "just one grammar fits the examples" (posting: Posting, seed: Int) {
  (players, examples) = drawn(posting, seed)
  actual = players.language.grammar
  literal = literal_ones(players, examples)

  // A posting with no colors, or no "not", has no rule for them to find.
  for order in Order.all {
    for numbers in Side.all {
      for colors in Side.all.filter(side => posting.colors > 0 or side == actual.colors) {
        for negation in Side.all.filter(side => posting.has_negation() or side == actual.negation) {
          rival = Grammar { ..actual, order, numbers, colors, negation }
          expect literal.all(example => rival.write(example) == actual.write(example))
            == (rival == actual)
        }
      }
    }
  }
}

test "just one example doesn't match its translation word for word" (posting: Posting, seed: Int) {
  (players, examples) = drawn(posting, seed)
  expect examples.size == posting.examples
  expect examples.count(example => {
    players.language.say(example).any(tile => not is_in_translation(tile, example))
  }) == 1
}
