// What the examples can show a player, for the claims in puzzle.stet.
part of puzzle

spec fn shows(language: Language, examples: [Statement], word: Word) -> Bool {
  any example in examples {
    not example.mentions(language.idiom.meaning()) and language.sentence(example).has(word)
  }
}

spec fn shows_apart(language: Language, examples: [Statement], a: Word, b: Word) -> Bool {
  any example in examples {
    not example.mentions(language.idiom.meaning())
      and language.sentence(example).has(a) != language.sentence(example).has(b)
  }
}

spec fn writes_alike(language: Language, rival: Grammar, statement: Statement) -> Bool {
  grammar.sentence_tiles(rival, language.idiom.apply(statement)) == language.sentence(statement)
}

// Says that a grammar fits every literal example, but not every arrival.
spec fn is_trap(
  language: Language,
  examples: [Statement],
  arrivals: [Arrival],
  rival: Grammar,
) -> Bool {
  fits = every example in examples {
    example.mentions(language.idiom.meaning()) or writes_alike(language, rival, example)
  }

  fits and any arrival in arrivals { not writes_alike(language, rival, arrival.statement) }
}

spec fn has_number_and_color(goods: Phrase?) -> Bool {
  goods is some(Phrase { amount: :exactly(_), color: some(_), .. })
}

spec fn is_animals(goods: Phrase?) -> Bool {
  goods is some(phrase)
    and phrase.noun is :cat | :goat | :goose | :snail
    and phrase.amount is not :one
}
