// What a grammar's sentences are, for the claims in grammar.stet, and why each has one reading.
part of grammar

pub spec fn sentence_tiles(grammar: Grammar, statement: Statement) -> [Word] {
  past_tiles(grammar, :opener, statement)
    + part_tiles(grammar, grammar.order.first, statement)
    + part_tiles(grammar, grammar.order.second, statement)
    + part_tiles(grammar, grammar.order.third, statement)
}

spec fn past_tiles(grammar: Grammar, place: PastMark, statement: Statement) -> [Word] {
  if statement.is_past and grammar.past == place { [:past] } else { [] }
}

pub spec fn part_tiles(grammar: Grammar, role: Role, statement: Statement) -> [Word] {
  match role {
    :who => phrase_tiles(grammar, statement.who)
    :verb => beside(
      beside([:verb(statement.verb)], :after, past_tiles(grammar, :ending, statement)),
      grammar.negation,
      if statement.is_denied { [:negation] } else { [] },
    )
    :goods => if statement.more_goods is some(more) {
      phrase_tiles(grammar, statement.goods) + [:conjunction] + phrase_tiles(grammar, more)
    } else {
      phrase_tiles(grammar, statement.goods)
    }
  }
}

pub spec fn phrase_tiles(grammar: Grammar, phrase: Phrase) -> [Word] {
  ending: [Word] = if phrase.amount is :one {
    []
  } else {
    [:ending(grammar.ending_for(phrase.noun))]
  }

  color: [Word] = if phrase.color is some(shade) { [:color(shade)] } else { [] }
  number: [Word] = if phrase.amount is :exactly(count) { [:number(count)] } else { [] }
  noun = beside([:noun(phrase.noun)], :after, ending)
  beside(beside(noun, grammar.colors, color), grammar.numbers, number)
}

spec fn beside(core: [Word], side: Side, extra: [Word]) -> [Word] {
  if side is :before { extra + core } else { core + extra }
}

spec fn with_part(grammar: Grammar, base: Statement, role: Role, source: Statement) -> Statement {
  match role {
    :who => Statement { ..base, who: source.who }
    :verb => Statement {
      ..base,
      verb: source.verb,
      is_denied: source.is_denied,
      is_past: if grammar.past is :ending { source.is_past } else { base.is_past },
    }
    :goods => Statement { ..base, goods: source.goods, more_goods: source.more_goods }
  }
}

// Says that `part` is at this position, and that the tile after it can't be taken for more of it.
spec fn is_next(grammar: Grammar, tiles: [Word], at: Int, part: [Word], role: Role) -> Bool {
  end = at + part.size
  0 <= at
    and end <= tiles.size
    and tiles[at..end] == part
    and (end == tiles.size or not continues(grammar, role, tiles[end]))
}

spec fn continues(grammar: Grammar, role: Role, word: Word) -> Bool {
  match word {
    :ending(_) | :past => true
    :color(_) => grammar.colors is :after
    :number(_) => grammar.numbers is :after
    :negation => grammar.negation is :after
    :conjunction => role is :goods
    :noun(_) | :verb(_) => false
  }
}

spec fn has_parts(grammar: Grammar, tiles: [Word], statement: Statement) -> Bool {
  order = grammar.order
  first = part_tiles(grammar, order.first, statement)
  second = part_tiles(grammar, order.second, statement)
  third = part_tiles(grammar, order.third, statement)
  start = past_tiles(grammar, :opener, statement).size
  (tiles.get(0) == :past) == (start == 1)
    and is_next(grammar, tiles, start, first, order.first)
    and is_next(grammar, tiles, start + first.size, second, order.second)
    and is_next(grammar, tiles, start + first.size + second.size, third, order.third)
    and tiles.size == start + first.size + second.size + third.size
}

// No part begins with a tile that could belong to the part before it.
proof fn starts_afresh(grammar: Grammar, role: Role, previous: Role, statement: Statement) {
  claim part_tiles(grammar, role, statement).size > 0
  claim not continues(grammar, previous, part_tiles(grammar, role, statement)[0])
}

proof fn parts_are_apart(grammar: Grammar, tiles: [Word], statement: Statement) {
  require sentence_tiles(grammar, statement) == tiles

  claim has_parts(grammar, tiles, statement)

  starts_afresh(grammar, grammar.order.first, grammar.order.first, statement)
  starts_afresh(grammar, grammar.order.second, grammar.order.first, statement)
  starts_afresh(grammar, grammar.order.third, grammar.order.second, statement)
}

pub proof fn nouns_have_tiles(grammar: Grammar, statement: Statement, phrase: Phrase) {
  claim if statement.mentions(phrase) { sentence_tiles(grammar, statement).has(:noun(phrase.noun)) }

  spec has_number_first = grammar.numbers is :before and phrase.amount is :exactly(_)
  spec has_color_first = grammar.colors is :before and phrase.color is not none
  spec at = (if has_number_first { 1 } else { 0 }) + (if has_color_first { 1 } else { 0 })
  prove phrase_tiles(grammar, phrase)[at] == :noun(phrase.noun)
}
