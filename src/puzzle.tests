import codec
import sha256
import ./fixtures { ferry_seeds }
import ./idiom { Idiom }
import ./judge
import ./statement { Phrase }

test "every sentence is heard as its translation says" (posting: Posting, seed: Seed) {
  puzzle = Puzzle.new(posting, seed)
  for meant in puzzle.examples + puzzle.arrivals.map(arrival => arrival.statement) {
    tiles = puzzle.language.say(meant)
    expect puzzle.language.hear(tiles) == meant
    expect tiles.all(word => puzzle.language.has(word))
  }
}

test "arrivals are all new, and the idiom is tested both ways" (posting: Posting, seed: Seed) {
  puzzle = Puzzle.new(posting, seed)
  expect puzzle.arrivals.size == posting.total().arrivals
  all = puzzle.examples + puzzle.arrivals.map(arrival => arrival.statement)
  for arrival in puzzle.arrivals {
    expect all.count(other => other.means_same(arrival.statement)) == 1
  }

  idiomatic = puzzle.arrivals.filter(
    arrival => arrival.statement.all_goods().has(puzzle.language.idiom.meaning())
  )
  expect idiomatic.size == 2 and idiomatic[0].direction != idiomatic[1].direction
}

test "a shift has the shape that NOTES.md gives it" (posting: Posting, seed: Seed) {
  puzzle = Puzzle.new(posting, seed)
  expect (puzzle.examples.size, puzzle.arrivals.size)
    == [(6, 6), (7, 8), (8, 10), (14, 12)][Int(posting)]
  expect puzzle.language.grammar.order is not :who_verb_goods
  expect puzzle.language.grammar.has_two_endings == (posting is not :footbridge)
  for at, arrival in puzzle.arrivals {
    expect arrival.direction == if at % 2 == 0 { :into_english } else { :into_foreign }
    if at < 2 { expect puzzle.language.say(arrival.statement).size <= 4 }
  }
}

test "the tray has every tile that an answer needs" (posting: Posting, seed: Seed) {
  game = Puzzle.new(posting, seed)
  for at, current in game.arrivals {
    offered = game.tray_by(posting.boat_after(at), current.direction)
    expect judge.model_answer(game.language, current)
      .all(tile => offered.count(each => each == tile) == 1)
  }
}

fn decoy_of(puzzle: Puzzle) -> Idiom {
  [decoy] = Idiom.all.filter(idiom => puzzle.language.has(:noun(idiom.sense)))
    else panic("there isn't just one decoy")
  decoy
}

test "the idiom and its decoy are each named in one example, singular and with no color" (
  seed: Seed,
) {
  puzzle = Puzzle.new(:ferry, seed)
  phrases = puzzle.examples.flat_map(example => [example.who] + example.all_goods())
  named = phrases.filter(phrase => phrase.noun.sort is :figurative)
  expect named.size == 2 and named[0] != named[1]
  expect named.has(Phrase { noun: puzzle.language.idiom.sense })
  expect named.has(Phrase { noun: decoy_of(puzzle).sense })
}

test "the same English would make a fair casebook if the decoy were the idiom" (seed: Seed) {
  puzzle = Puzzle.new(:ferry, seed)
  var swapped = Language { ..puzzle.language, idiom: decoy_of(puzzle) }
  spelled = swapped.spellings.by_word.swap_remove(:noun(swapped.idiom.sense))
    else panic("a decoy has a tile")
  swapped.spellings.by_word[:noun(puzzle.language.idiom.sense)] = spelled
  expect fairness.is_fair(:ferry, swapped, puzzle.examples, puzzle.arrivals)
}

test "the ferry's idiom is put into English beside other goods, and one note names the decoy" (
  seed: Seed,
) {
  puzzle = Puzzle.new(:ferry, seed)
  idiom = puzzle.language.idiom
  expect puzzle.arrivals.any(
    arrival => arrival.direction is :into_english
      and arrival.statement.has_goods(idiom.sense)
      and arrival.statement.more_goods is not none
      and not arrival.statement.has_goods(idiom.noun)
  )
  expect puzzle.arrivals
      .filter(arrival => arrival.statement.has_goods(decoy_of(puzzle).sense))
      .map(arrival => arrival.direction)
    == [:into_foreign]
}

// Returns the tiles and the meanings that these statements have.
fn words_in(puzzle: Puzzle, statements: [Statement]) -> Set<Word> {
  language = puzzle.language
  Set.of(statements.flat_map(said => language.say(said) + language.grammar.write(said)))
}

fn expect_three_boats(puzzle: Puzzle) {
  idiom = puzzle.language.idiom
  var before = Set<Word>()
  for boat, examples in [6, 10, 14] {
    known = words_in(puzzle, puzzle.examples[..examples])
    brought = known.difference(before)
    expect brought.count(word => puzzle.language.has(word)) >= 4
    expect brought.has_all(Set.of([
      Word.number(:two),
      :number(:three),
      :conjunction,
      :ending(:living),
      :ending(:lifeless),
    ])) == (boat == 0)
    expect brought.any(word => word is :color(_)) == (boat == 1)
    expect brought.has(:negation) == (boat == 1) and brought.has(:past) == (boat == 2)
    expect brought.has(:noun(idiom.sense)) == brought.has(:noun(decoy_of(puzzle).sense))

    for arrival in puzzle.arrivals[4 * boat..4 * boat + 4] {
      needed = words_in(puzzle, [arrival.statement])
      expect needed.all(word => known.has(word)) and needed.any(word => brought.has(word))
      expect known.has(:noun(idiom.sense)) or not needed.has(:noun(idiom.noun))
    }

    before = known
  }

  tenses = puzzle.arrivals[8..].map(arrival => (arrival.direction, arrival.statement.is_past))
  expect tenses.has((:into_english, true)) and tenses.has((:into_foreign, true))
  expect tenses.any(((_, is_past)) => not is_past)
}

test "each boat brings new tiles, and its arrivals need them and none that are still to come" (
  seed: Seed,
) {
  expect_three_boats(Puzzle.new(:ferry, seed))
}

test "the first 100 seeds have the idiom on each boat, on either side of its decoy, and both marks" {
  set_time_limit(120s)
  var boats = Set<Int>(), sides = Set<Bool>(), marks = Set<Bool>()
  for seed in 0..100 {
    puzzle = Puzzle.new(:ferry, seed)
    expect_three_boats(puzzle)
    at = puzzle.idiom_example()
    _ = boats.add([6, 10].count(first => at >= first))
    _ = sides.add(puzzle.examples[..at].any(example => example.has_goods(decoy_of(puzzle).sense)))
    _ = marks.add(puzzle.language.spell(:past).starts_with("-"))
  }

  expect (boats.size, sides.size, marks.size) == (3, 2, 2)
}

test "the seeds that other tests rely on have the idiom on each boat, and both marks" {
  puzzles = ferry_seeds.map(seed => Puzzle.new(:ferry, seed))
  expect puzzles.map(puzzle => puzzle.idiom_example() + 1) == [3, 8, 12]
  expect puzzles.map(puzzle => puzzle.language.grammar.past) == [:opener, :ending, :opener]
}

test "a seed repeats its puzzle, and another seed has another" {
  expect Puzzle.new(:harbor, 7).examples == Puzzle.new(:harbor, 7).examples
  expect Puzzle.new(:harbor, 7).examples != Puzzle.new(:harbor, 8).examples
}

test "a run of seeds all give puzzles" {
  set_time_limit(120s)
  for seed in 0..300 {
    for posting in Posting.all {
      expect Puzzle.new(posting, seed).examples.size == posting.total().examples
    }
  }
}

// Returns each example and then each arrival, in the language and in English. "Some" is left out,
// since the hashes below are of the puzzles as they were first printed, without it.
fn in_print(puzzle: Puzzle) -> Text {
  (puzzle.examples + puzzle.arrivals.map(arrival => arrival.statement))
    .map(meant => "{puzzle.language.spell_all(puzzle.language.say(meant))}: {meant.english()}")
    .join("\n")
    .replace(" and some ", " and ")
}

const first_postings: [Posting] = [:footbridge, :harbor, :terminal]

// People pass seeds on, so a change that fails the next four tests spoils their games.
test "seed 7 keeps its examples and arrivals" {
  expected: List<Str> = [
    """
      seryn-ia nylis illis: The witches bring a snail.
      ysryn fasil eysil-ia sywen: The king hides a cheese.
      fesil-ia rhywen sywen: The bakers hide a teapot.
      ysryn suveth eysil-ia illis: The king brings two moons.
      ysryn fasil rhywen-ia wyryn nylis sywen: The king hides three teapots and a snail.
      seryn nylis-ia wyryn suveth rhywen-ia illis: The witch brings snails and two teapots.
      fesil eysil-ia illis: The baker brings moons.
      seryn-ia eysil illis: The witches bring a moon.
      seryn fasil eysil-ia sywen: The witch hides a cheese.
      seryn eysil wyryn fasil rhywen-ia sywen: The witch hides a moon and three teapots.
      fesil suveth eysil-ia sywen: The baker hides two moons.
      seryn fasil eysil-ia illis: The witch brings a cheese.
      """,
    """
      eylis theveth suryn faveth yswen: The poet sells a moon and a teapot.
      maeryn lleveth suryn sylis phisil: The baker brings a goose and a whale.
      eylis sylis-or wyveth hywen: The pirate sells a sofa.
      eylis ceveth lleveth-or hywen: The pirate sells red geese.
      maeryn thawen theveth-yn wyveth hywen: The pirate brings two gold moons.
      eylis thawen faveth-yn nylis yswen-or: The poets sell three gold teapots.
      maeryn theveth suryn ceveth faveth-yn nylis phisil: The baker brings a moon and three red teapots.
      eylis lleveth-or yswen: The poet sells geese.
      eylis sylis phisil-or: The bakers sell a whale.
      eylis sylis-or nylis phisil: The baker sells three whales.
      eylis lleveth suryn faveth-yn wyveth phisil: The baker sells a goose and two teapots.
      maeryn sylis-or wyveth yswen: The poet brings a sofa.
      maeryn thawen theveth-yn nylis hywen: The pirate brings three gold moons.
      eylis yswen lleveth: The goose sells a poet.
      maeryn sylis-or wyveth hywen-or: The pirates bring a sofa.
      """,
    """
      borov drabash kezak tuvak: The king does not bring a dragon.
      vekek krelak kavash kezak skaruz: The spy does not hide a red goose.
      ulak mogash torash-og rogov tuvak: The pirate brings two green teapots.
      gorak brinak torash-og kavash tuvak: The spy brings three blue teapots.
      ulak brinak orzash-ki zunek kezak tuvak: The baker does not bring two blue whales.
      borov duruz gorak krelak-ki rogov bezak: The pirate sells a dragon and three geese.
      ulak borov-ki zunek skaruz: The baker hides a stove.
      orzash-ki duruz brinak torash kavash kezak skaruz: The spy does not hide whales and a blue teapot.
      torash zunek skaruz: The baker hides a teapot.
      borov drabash kezak bezak: The king does not sell a dragon.
      zunek krelak bezak: The goose sells a baker.
      ulak borov-ki drabash skaruz: The king hides a stove.
      krelak-ki duruz borov zunek kezak skaruz: The baker does not hide geese and a dragon.
      ulak vekek krelak-ki zunek skaruz: The baker hides two red geese.
      gorak vekek borov-ki zunek skaruz: The baker hides three red dragons.
      krelak-ki zunek kezak skaruz: The baker does not hide geese.
      ulak borov-ki rogov tuvak: The pirate brings a stove.
      mogash borov duruz orzash rogov-ki tuvak: The pirates bring a green dragon and a whale.
      """,
  ]

  posting = each(first_postings)
  expect in_print(Puzzle.new(posting, 7)) == expected[Int(posting)]
}

test "the first 300 seeds keep their puzzles" {
  set_time_limit(120s)
  var hash = sha256.Sha256.new()
  for seed in 0..300 {
    for posting in first_postings { hash.add(in_print(Puzzle.new(posting, seed))) }
  }

  expect codec.hex(hash.digest())
    == "6baa3a23f880474b44d466a2d451424f8e98eb07c418639b749e244bad60c531"
}

test "the ferry's first 100 seeds keep their puzzles" {
  set_time_limit(120s)
  var hash = sha256.Sha256.new()
  for seed in 0..100 { hash.add(in_print(Puzzle.new(:ferry, seed))) }
  expect codec.hex(hash.digest())
    == "b46f272176a38a2046311f4df85495f191695463610f70792daab30d815939be"
}

test "a casebook keeps two sentences that have the same goods in another order" {
  examples = Puzzle.new(:footbridge, 75097).examples
  expect examples[1].english() == "The baker hides a moon and a cat."
  expect examples[3].english() == "The baker hides a cat and a moon."
}
