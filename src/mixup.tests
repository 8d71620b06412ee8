import ./fixtures { english_tiles, foreign_tiles, testish }
import ./grammar { english }
import ./linguist
import ./posting { Posting }
import ./puzzle { Puzzle, Seed }
import ./stories
import ./words { Word }

const goat = Phrase { noun: :goat }
const hat = Phrase { noun: :hat }
const baker = Phrase { noun: :baker }

fn mixups(wanted: Str, answer: Str) -> List<Mixup> {
  arrival = Arrival { direction: :into_foreign, statement: english.read(english_tiles(wanted)) }
  find(testish(), arrival, judge.judge(testish(), arrival, foreign_tiles(answer)))
}

test "a row that's no sentence says why" {
  expect mixups("baker bring goat", "pano porta kapra") == [:out_of_order]
  expect mixups("baker bring goat", "pano porta") == [:gibberish]
  expect mixups("baker bring two goat -s", "pano du kapra porta") == [:missing_ending(:goat)]
  expect mixups("baker bring goat -s", "pano kapra -ko porta") == [:wrong_ending(:goat)]
}

test "an ending that's in the wrong place isn't called missing" {
  expect mixups("baker bring two red goat -s", "pano du kapra ruja -ni porta") == [:out_of_order]
}

test "an -s that its noun has left behind the verb is the verb's own" {
  arrival = Arrival {
    direction: :into_english,
    statement: english.read(english_tiles("baker bring goat -s and hat")),
  }

  verdict = judge.judge(testish(), arrival, english_tiles("baker bring -s and goat hat"))
  expect verdict.glosses[2] == "(none)" and find(testish(), arrival, verdict) == [:gibberish]
}

test "if the right tiles are no sentence, the blame falls on where they are" (
  posting: Posting,
  seed: Seed,
) {
  game = Puzzle.new(posting, seed)
  language = game.language
  for arrival in game.arrivals {
    model = judge.model_answer(language, arrival)
    for from, moved in model {
      for to in 0..model.size {
        var tiles = model[..from] + model[from + 1..]
        tiles.insert(to, moved)
        verdict = judge.judge(language, arrival, tiles)
        if verdict.reading is :sentence(_) { continue }

        told = find(language, arrival, verdict)
        if arrival.direction is :into_english and linguist.verb_ending(tiles) is some(at) {
          // There it's the verb's own "-s", so the row is told what it would be without it.
          plain = judge.judge(language, arrival, tiles[..at] + tiles[at + 1..])
          expect told == find(language, arrival, plain)
        } else {
          // A noun can be given the ending that belongs to another.
          expect told is [:out_of_order] | [:wrong_ending(_)]
        }
      }
    }
  }
}

test "each difference in meaning is a mix-up" {
  expect mixups("baker bring goat", "kapra pano porta") == [:swapped(baker, goat)]
  expect mixups("baker bring goat", "hexa chapo venda ne") == [
    :wrong_traveler(baker, Phrase { noun: :witch }),
    :unwanted(hat),
    :left_out(goat),
    :wrong_verb(:sell),
    :denied,
  ]
  red_goats = Phrase { noun: :goat, amount: :several, color: :red }
  expect mixups("baker not bring goat and hat", "pano chapo kai kapra -ni ruja porta")
    == [:miscounted([goat], [red_goats]), :miscolored(red_goats), :not_denied]
}

test "a wrong tense has a mix-up for each way round" {
  expect mixups("baker bring -ed goat", "pano kapra porta") == [:put_in_present]
  expect mixups("baker bring goat", "pano kapra porta -ta") == [:put_in_past]
  expect mixups("baker not bring goat", "pano kapra porta -ta") == [:not_denied, :put_in_past]
  expect mixups("baker not bring -ed goat", "pano kapra porta ne -ta") == [:out_of_order]
  expect mixups("baker bring -ed goat", "pano kapra porta -ta -ta") == [:gibberish]
}

test "swapping the traveler and the goods hides no other mistake" {
  expect mixups("baker bring goat and hat", "kapra pano porta")
    == [:swapped(baker, goat), :left_out(hat)]
  expect mixups("baker bring goat", "kapra pano kai chapo porta")
    == [:swapped(baker, goat), :unwanted(hat)]
  bakers = Phrase { noun: :baker, amount: :exactly(:three) }
  expect mixups("baker bring goat", "kapra tri pano -ni porta")
    == [:swapped(bakers, goat), :wrong_traveler(baker, bakers)]
}

test "a goat and a goat are still two goats when their color is wrong" {
  expect mixups("baker bring two red goat -s", "pano kapra kai kapra porta")
    == [:miscolored(goat), :miscolored(goat)]
}

test "the idiom can be missed, or said by accident" {
  expect mixups("baker bring hat", "pano tri luna -ko porta") == [:accidental_idiom, :left_out(hat)]
  arrival = Arrival {
    direction: :into_english,
    statement: english.read(english_tiles("baker bring snowman")),
  }

  verdict = judge.judge(testish(), arrival, english_tiles("baker bring three moon -s"))
  expect find(testish(), arrival, verdict) == [:only_taken_literally]
}

// With few nouns, the two statements often overlap.
type Few = Int where 0 <= it <= 2

fn with_nouns(shape: Statement, nouns: (Few, Few, Few)) -> Statement {
  few: [Noun; 3] = [:goat, :moon, :snowman]
  Statement {
    ..shape,
    who: Phrase { ..shape.who, noun: few[nouns.0] },
    goods: Phrase { ..shape.goods, noun: few[nouns.1] },
    more_goods: shape.more_goods.map(more => Phrase { ..more, noun: few[nouns.2] }),
  }
}

test "there's a mix-up exactly when the meaning differs" (
  shape: Statement,
  goods: Phrase,
  more_goods: Phrase?,
  is_past: Bool,
  a: (Few, Few, Few),
  b: (Few, Few, Few),
) {
  meant = with_nouns(shape, a)
  heard = with_nouns(Statement { ..shape, goods, more_goods }, b)
  for said in [heard, Statement { ..heard, is_past }] {
    expect differences(testish(), meant, said).is_empty() == said.means_same(meant)
  }
}

// Returns whether a mix-up tells of this noun's number, color or presence.
fn is_about(what: Mixup, noun: Noun) -> Bool {
  match what {
    :wrong_traveler(meant, said) => noun == meant.noun or noun == said.noun
    :unwanted(goods) | :left_out(goods) | :miscolored(goods) => noun == goods.noun
    :miscounted(goods, _) => noun == goods[0].noun
    :taken_literally | :only_taken_literally => noun is :moon | :snowman
    :accidental_idiom => noun is :snowman
    else => false
  }
}

// Returns a color for each of this noun that's counted, and the colors of any that aren't.
fn census(phrases: [Phrase], noun: Noun) -> (List<Text>, Set<Text>) {
  var counted = List<Text>(), uncounted = Set<Text>()
  for phrase in phrases.filter(phrase => phrase.noun == noun) {
    color = "{phrase.color?.name else "plain"}"
    match phrase.amount {
      :one => counted.push(color)
      :exactly(:two) => counted.grow_by(2, color)
      :exactly(:three) => counted.grow_by(3, color)
      :several => _ = uncounted.add(color)
    }
  }

  (counted.sorted(), uncounted)
}

test "each noun that's added, dropped or changed has a mix-up, whatever else is wrong" (
  shapes: (Statement, Statement),
  a: (Few, Few, Few),
  b: (Few, Few, Few),
) {
  (meant, heard) = (with_nouns(shapes.0, a), with_nouns(shapes.1, b))
  told = differences(testish(), meant, heard)
  for noun in Noun.all {
    if census([meant.who] + meant.all_goods(), noun)
        != census([heard.who] + heard.all_goods(), noun) {
      expect told.any(what => is_about(what, noun))
    }
  }
}

test "goods are blamed for their number or their color only if that's wrong" (
  shapes: (Statement, Statement),
  a: (Few, Few, Few),
  b: (Few, Few, Few),
) {
  meant = Statement { ..with_nouns(shapes.0, a), who: baker }
  heard = Statement { ..with_nouns(shapes.1, b), who: baker }
  told = differences(testish(), meant, heard)
  for noun in Noun.all {
    blames = told.filter(what => is_about(what, noun))
    expect blames.any(what => what is not :miscolored(_))
      == (census(colorless_goods(meant), noun) != census(colorless_goods(heard), noun))

    named = (meant.all_goods() + heard.all_goods()).filter(goods => goods.noun == noun)
    if blames.any(what => what is :miscolored(_)) {
      expect named.any(goods => goods.color != named[0].color)
    }
  }
}

fn colorless_goods(said: Statement) -> List<Phrase> {
  said.all_goods().map(goods => Phrase { ..goods, color: none })
}

fn is_told(language: Language, arrival: Arrival, tiles: [Word], words: Str) -> Bool {
  find(language, arrival, judge.judge(language, arrival, tiles))
    .any(what => stories.tell(what, language.idiom).contains(words))
}

// Returns every statement that can be made of a few phrases, among them the idiom in both senses.
fn small_world() -> List<Statement> {
  moons = testish().idiom.literal()
  phrases = [baker, hat, moons, Phrase { ..moons, color: :red }, Phrase { noun: :snowman }]
  var all = List<Statement>()
  for who in phrases {
    for goods in phrases {
      for verb in [Verb.bring, :sell] {
        for is_denied in [false, true] {
          said = Statement { who, verb, goods, is_denied }
          all.push(said)
          for more_goods in phrases { all.push(Statement { ..said, more_goods }) }
        }
      }
    }
  }

  all + all.map(said => Statement { ..said, is_past: true })
}

test "an answer is called perfect exactly when reading its idiom would make it right" {
  wanted = each(
    "baker bring snowman",
    "baker not sell hat and snowman",
    "baker sell -ed snowman and hat",
    "baker bring hat",
  )
  language = testish()
  arrival = Arrival { direction: :into_english, statement: english.read(english_tiles(wanted)) }
  for said in small_world() {
    is_right = said.means_same(arrival.statement)
    would_be_right = language.idiom.resolve(said).means_same(arrival.statement)
    expect is_told(language, arrival, english.write(said), "perfect")
      == (would_be_right and not is_right)
  }
}

test "a row is only said to have all the right tiles if it has" (posting: Posting, seed: Seed) {
  game = Puzzle.new(posting, seed)
  for arrival in game.arrivals {
    backwards = judge.model_answer(game.language, arrival).reversed()
    faulty: List<List<Word>> = [backwards[1..]]
      + game.tray_by(:third, arrival.direction)
        .flat_map(tile => [backwards + [tile], backwards[1..] + [tile]])
    for tiles in faulty {
      if is_told(game.language, arrival, tiles, "all the right tiles") {
        expect (tiles + backwards).all(tile => {
          tiles.count(other => other == tile) == backwards.count(other => other == tile)
        })
      }
    }
  }
}
