import ./fixtures { ferry_seeds }
import ./puzzle { Puzzle }

test "the check refuses an untaught word, a missing idiom and a literal one" {
  fair = Puzzle.new(:footbridge, 1)
  first = fair.arrivals[0]
  untaught = Arrival { ..first, statement: Statement { ..first.statement, is_denied: true } }
  literal = Arrival {
    ..first,
    statement: Statement { ..first.statement, goods: fair.language.idiom.literal() },
  }

  var no_idiom = copy fair.examples
  _ = no_idiom.remove(fair.idiom_example())

  expect is_fair(:footbridge, fair.language, fair.examples, [first])
  expect not is_fair(:footbridge, fair.language, fair.examples, [untaught])
  expect not is_fair(:footbridge, fair.language, fair.examples, [literal])
  expect not is_fair(:footbridge, fair.language, no_idiom, [first])
}

test "the check refuses an example that's shown twice" {
  fair = Puzzle.new(:footbridge, 1)
  repeated = fair.examples + [fair.examples[0]]
  expect not is_fair(:footbridge, fair.language, repeated, fair.arrivals)
}

test "the check refuses an arrival, or the idiom's noun, that comes before its boat" {
  fair = Puzzle.new(:ferry, each(ferry_seeds))
  expect is_fair(:ferry, fair.language, fair.examples, fair.arrivals)
  for (early, late) in [(3, 4), (7, 8)] {
    var arrivals = copy fair.arrivals
    arrivals.swap(early, late)
    expect not is_fair(:ferry, fair.language, fair.examples, arrivals)
  }

  idiom = fair.language.idiom
  for noun in [idiom.noun, idiom.sense] {
    var first = fair.arrivals[0]
    first.statement.goods = Phrase { noun }
    expect is_fair(:ferry, fair.language, fair.examples, [first]) == (fair.idiom_example() < 6)
  }
}
