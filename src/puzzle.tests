test "every sentence is heard as its translation says" (posting: Posting, seed: Seed) {
  puzzle = Puzzle.new(posting, seed)
  for meant in puzzle.examples + puzzle.arrivals.map(arrival => arrival.statement) {
    tiles = puzzle.language.say(meant)
    expect puzzle.language.hear(tiles) == meant
    expect tiles.all(word => puzzle.language.has(word))
  }
}

test "arrivals are all new, and the idiom is tested both ways" (posting: Posting, seed: Seed) {
  puzzle = Puzzle.new(posting, seed)
  expect puzzle.arrivals.size == 2 * posting.rounds
  all = puzzle.examples + puzzle.arrivals.map(arrival => arrival.statement)
  for arrival in puzzle.arrivals {
    expect all.count(other => other.means_same(arrival.statement)) == 1
  }

  idiomatic =
    puzzle.arrivals.filter(arrival => arrival.statement.goods == puzzle.language.idiom.meaning())
  expect idiomatic.size == 2 and idiomatic[0].direction != idiomatic[1].direction
}

test "a shift has the shape that NOTES.md gives it" (posting: Posting, seed: Seed) {
  puzzle = Puzzle.new(posting, seed)
  expect (puzzle.examples.size, puzzle.arrivals.size) == [(6, 6), (7, 8), (8, 10)][Int(posting)]
  expect puzzle.language.grammar.order is not :who_verb_goods
  expect puzzle.language.grammar.has_two_endings == (posting is not :footbridge)
  for at, arrival in puzzle.arrivals {
    expect arrival.direction == if at % 2 == 0 { :into_english } else { :into_foreign }
    if at < 2 { expect puzzle.language.say(arrival.statement).size <= 4 }
  }
}

test "a seed repeats its puzzle, and another seed has another" {
  expect Puzzle.new(:harbor, 7).examples == Puzzle.new(:harbor, 7).examples
  expect Puzzle.new(:harbor, 7).examples != Puzzle.new(:harbor, 8).examples
}

test "the check refuses an untaught word, a missing idiom and a literal one" {
  fair = Puzzle.new(:footbridge, 1)
  first = fair.arrivals[0]
  untaught = Arrival { ..first, statement: Statement { ..first.statement, is_denied: true } }
  literal = Arrival {
    ..first,
    statement: Statement { ..first.statement, goods: fair.language.idiom.literal() },
  }

  var no_idiom = copy fair.examples
  _ = no_idiom.remove(fair.idiom_example())

  expect Puzzle.checked(:footbridge, 1, fair.language, fair.examples, [first]) is not none
  expect Puzzle.checked(:footbridge, 1, fair.language, fair.examples, [untaught]) is none
  expect Puzzle.checked(:footbridge, 1, fair.language, fair.examples, [literal]) is none
  expect Puzzle.checked(:footbridge, 1, fair.language, no_idiom, [first]) is none
}

test "a run of seeds all give puzzles" {
  set_time_limit(120s)
  for seed in 0..300 {
    for posting in Posting.all {
      expect Puzzle.new(posting, seed).examples.size == posting.examples
    }
  }
}
