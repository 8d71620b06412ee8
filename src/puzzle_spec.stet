// What the examples can show a player, for claims. fairness.stet has the checks that go by the same
// names, and is proved against these.
import ./arrivals { Arrival }
import ./grammar { Grammar }
import ./language { Language }
import ./statement { Phrase, Statement }
import ./words { Noun, Word }

pub spec fn uses_idiom(language: Language, statement: Statement) -> Bool {
  statement.mentions(language.idiom.meaning())
}

// Says that this word is in an example that's meant literally.
pub spec fn shows(language: Language, examples: [Statement], word: Word) -> Bool {
  any example in examples {
    not uses_idiom(language, example) and language.sentence(example).has(word)
  }
}

pub spec fn shows_apart(language: Language, examples: [Statement], a: Word, b: Word) -> Bool {
  any example in examples {
    not uses_idiom(language, example)
      and language.sentence(example).has(a) != language.sentence(example).has(b)
  }
}

pub spec fn shows_each_apart(language: Language, examples: [Statement]) -> Bool {
  every a, _ in language.spellings.by_word {
    not shows(language, examples, a) or every b, _ in language.spellings.by_word {
      a == b or shows_apart(language, examples, a, b)
    }
  }
}

pub spec fn writes_alike(language: Language, rival: Grammar, statement: Statement) -> Bool {
  grammar.sentence_tiles(rival, language.idiom.apply(statement)) == language.sentence(statement)
}

// Says that a grammar fits every literal example, but not every arrival.
pub spec fn is_trap(
  language: Language,
  examples: [Statement],
  arrivals: [Arrival],
  rival: Grammar,
) -> Bool {
  fits = every example in examples {
    uses_idiom(language, example) or writes_alike(language, rival, example)
  }

  fits and any arrival in arrivals { not writes_alike(language, rival, arrival.statement) }
}

pub spec fn has_number_and_color(goods: Phrase?) -> Bool {
  goods is some(Phrase { amount: :exactly(_), color: some(_), .. })
}

pub spec fn is_animals(goods: Phrase?) -> Bool {
  goods is some(phrase)
    and phrase.noun is :cat | :goat | :goose | :snail
    and phrase.amount is not :one
}

pub spec fn shows_all(language: Language, examples: [Statement], statement: Statement) -> Bool {
  every word in language.sentence(statement) { shows(language, examples, word) }
}

pub spec fn names(statement: Statement, noun: Noun) -> Bool {
  statement.who.noun == noun or statement.goods.noun == noun or statement.more_goods?.noun == noun
}

// Says that these examples, with no others, settle every word and rule that these arrivals need.
pub spec fn can_be_worked_out(
  language: Language,
  examples: [Statement],
  arrivals: [Arrival],
) -> Bool {
  idiom = language.idiom
  teaches_words = every arrival in arrivals { shows_all(language, examples, arrival.statement) }
    and every example in examples { shows_all(language, examples, example) }
    and shows_each_apart(language, examples)
  teaches_grammar = every rival: Grammar { not is_trap(language, examples, arrivals, rival) }
  teaches_idiom = any example in examples { uses_idiom(language, example) }
    or every arrival in arrivals {
      not names(arrival.statement, idiom.sense) and not names(arrival.statement, idiom.noun)
    }

  // These rules are the same in every grammar, but the player doesn't know that.
  places_colors = every example in examples {
    example.goods.color is none and example.more_goods?.color is none
  }
    or any example in examples {
      has_number_and_color(example.goods) or has_number_and_color(example.more_goods)
    }

  places_past = every example in examples { not example.is_past } or any example in examples {
    example.is_past and example.is_denied and not uses_idiom(language, example)
  }

  sorts_animals = any example in examples {
    is_animals(example.goods) or is_animals(example.more_goods)
  }

  teaches_words
    and teaches_grammar
    and teaches_idiom
    and places_colors
    and places_past
    and sorts_animals
}
