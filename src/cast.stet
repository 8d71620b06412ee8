// Invents a language for a posting, and draws statements that it can make.
import random { Rng }
import ./grammar { Grammar, Order, PastMark, Side }
import ./idiom { Idiom }
import ./language { Language }
import ./posting { Boat, Manifest, Posting }
import ./spelling
import ./statement { Amount, Phrase, Statement }
import ./words { Color, Noun, Verb, Word }

// A longer sentence wouldn't fit across 80 columns.
const max_tiles = 8

// Who and what turns up in one game. `animal` is one of the goods.
pub data Cast {
  posting: Posting,
  language: Language,
  travelers: List<Noun>,
  goods: List<Noun>,
  animal: Noun,
  verbs: List<Verb>,
  colors: List<Color>,
  // An idiom that this language hasn't got. Its meaning is a plain word here, and its words are
  // treated like the real idiom's, so that even someone who knows every idiom has to read the
  // tiles.
  decoy: Idiom? = none,
  timetable: Map<Word, Boat> = Map(),  // any meaning that isn't here comes on the first boat
}

fn pick<T: Copy>(choices: [T], edit rng: Rng) -> T {
  rng.choice(choices) else panic("there's always something to choose from")
}

// The order is never English's, so there's always one to work out.
fn invent_grammar(posting: Posting, edit rng: Rng) -> Grammar {
  Grammar {
    order: pick(Order.all.filter(order => order != grammar.english.order), edit rng),
    numbers: pick(Side.all, edit rng),
    colors: pick(Side.all, edit rng),
    negation: pick(Side.all, edit rng),
    has_two_endings: posting.has_two_endings(),
    // A draw that a posting has no use for would change the puzzle that each of its seeds gives.
    past: if posting.total().has_past { pick(PastMark.all, edit rng) } else { :ending },
  }
}

fn pick_idiom(posting: Posting, edit rng: Rng) -> Idiom {
  three_moons = Phrase { noun: :moon, amount: :exactly(:three) }
  pick(
    Idiom.all.filter(each => (each.literal() == three_moons) == (posting is :footbridge)),
    edit rng,
  )
}

// Both are redrawn together, so that either is as likely to be the real one.
fn pick_idiom_and_decoy(posting: Posting, edit rng: Rng) -> (Idiom, Idiom?) {
  loop {
    idiom = pick_idiom(posting, edit rng)
    if not posting.has_decoy() { return (idiom, none) }
    decoy = pick_idiom(posting, edit rng)
    if decoy.noun != idiom.noun { return (idiom, decoy) }
  }
}

pub fn Cast.new(posting: Posting, edit rng: Rng) -> Cast {
  total = posting.total()
  (idiom, decoy) = pick_idiom_and_decoy(posting, edit rng)
  travelers = rng.sample(Noun.all.filter(noun => noun.sort is :traveler), total.travelers)
  animal = pick(Noun.all.filter(noun => noun.sort is :cargo and noun.is_alive), edit rng)
  thing = pick(Noun.all.filter(noun => noun.sort is :cargo and not noun.is_alive), edit rng)
  var goods: List<Noun> = [animal, thing, idiom.noun]
  if decoy is some(other) { goods.push(other.noun) }
  other_marvels = Noun.all.filter(noun => noun.sort is :marvel and not goods.has(noun))
  goods.append(rng.sample(other_marvels, total.goods - goods.size))
  verbs = [Verb.bring] + rng.sample(Verb.all.filter(verb => verb != :bring), total.verbs - 1)
  colors = rng.sample(Color.all, total.colors)

  var vocabulary: List<Word> = [:number(:two), :number(:three), :conjunction]
  for noun in travelers + goods { vocabulary.push(:noun(noun)) }
  for verb in verbs { vocabulary.push(:verb(verb)) }
  for color in colors { vocabulary.push(:color(color)) }
  if total.has_negation { vocabulary.push(:negation) }
  if total.has_past { vocabulary.push(:past) }
  if decoy is some(other) { vocabulary.push(:noun(other.sense)) }
  rules = invent_grammar(posting, edit rng)
  for noun in [animal, thing] { _ = vocabulary.push_unique(:ending(rules.ending_for(noun))) }

  language = Language {
    grammar: rules,
    idiom,
    spellings: spelling.invent(vocabulary, rules.past, edit rng),
  }

  var cast = Cast { posting, language, travelers, goods, animal, verbs, colors, decoy }

  // One boat needs no timetable, and drawing one could change the puzzle that a seed gives.
  if posting.boats().size > 1 { cast.timetable = cast.draw_timetable(edit rng) }
  cast
}

// A word comes on the first boat whose manifest has room for it. Any one boat brings the idiom,
// with its decoy if it has one.
fn Cast.draw_timetable(self, edit rng: Rng) -> Map<Word, Boat> {
  var timetable = Map<Word, Boat>()
  for boat in @posting.boats() {
    for word in @words_on(@posting.by(boat)) { _ = timetable.get_or_insert(word, boat) }
  }

  idiom_boat = pick(@posting.boats(), edit rng)
  timetable[:noun(@language.idiom.sense)] = idiom_boat
  if @decoy is some(decoy) { timetable[:noun(decoy.sense)] = idiom_boat }
  timetable
}

fn Cast.words_on(self, manifest: Manifest) -> List<Word> {
  var words = List<Word>()
  for noun in @travelers[..manifest.travelers] { words.push(:noun(noun)) }
  for noun in @goods[..manifest.goods] { words.push(:noun(noun)) }
  for verb in @verbs[..manifest.verbs] { words.push(:verb(verb)) }
  for color in @colors[..manifest.colors] { words.push(:color(color)) }
  if manifest.has_negation { words.push(:negation) }
  if manifest.has_past { words.push(:past) }
  words
}

pub fn Cast.boat_of(self, meaning: Word) -> Boat { @timetable.get(meaning) else :first }
pub fn Cast.idiom_boat(self) -> Boat { @boat_of(:noun(@language.idiom.sense)) }

// Returns the part of the cast that has come once this boat is in.
pub fn Cast.by(self, boat: Boat) -> Cast {
  var part = self
  part.language.spellings.by_word.retain((word, _) => @boat_of(word).is_in_by(boat))
  part.travelers.retain(noun => @boat_of(:noun(noun)).is_in_by(boat))
  part.goods.retain(noun => @boat_of(:noun(noun)).is_in_by(boat))
  part.verbs.retain(verb => @boat_of(:verb(verb)).is_in_by(boat))
  part.colors.retain(color => @boat_of(:color(color)).is_in_by(boat))
  part
}

const goods_amounts: [Amount] = [:one, :one, :several, :exactly(:two), :exactly(:three)]
const traveler_amounts: [Amount] = [:one, :one, :one, :one, :several]

fn Cast.draw_goods(self, nouns: [Noun], edit rng: Rng) -> Phrase {
  color = if rng.chance(0.4) { rng.choice(@colors) } else { none }
  Phrase { noun: pick(nouns, edit rng), amount: pick(goods_amounts, edit rng), color }
}

// Nobody could tell from the examples whether three red moons are still the idiom, so nothing
// that's meant literally has both the idiom's number and its noun.
fn Cast.resembles_idiom(self, phrase: Phrase) -> Bool {
  colorless = Phrase { ..phrase, color: none }
  colorless == @language.idiom.literal() or colorless == @decoy?.literal()
}

// Returns a statement in which a traveler does something with goods, and which is meant literally.
pub fn Cast.draw_literal(self, edit rng: Rng) -> Statement {
  loop {
    who = Phrase { noun: pick(@travelers, edit rng), amount: pick(traveler_amounts, edit rng) }
    goods = @draw_goods(@goods, edit rng)
    others = @goods.filter(noun => noun != goods.noun)
    drawn = Statement {
      who,
      verb: pick(@verbs, edit rng),
      goods,
      more_goods: if rng.chance(0.3) { @draw_goods(others, edit rng) } else { none },
      is_denied: @language.has(:negation) and rng.chance(0.25),
      is_past: @language.has(:past) and rng.chance(0.5),
    }

    if drawn.all_goods().any(phrase => @resembles_idiom(phrase)) { continue }
    if @language.say(drawn).size <= max_tiles { return drawn }
  }
}

// Returns a statement that has just these goods.
pub fn Cast.draw_about(self, goods: Phrase, edit rng: Rng) -> Statement {
  Statement { ..@draw_literal(edit rng), goods, more_goods: none }
}

pub fn Cast.draw_idiomatic(self, edit rng: Rng) -> Statement {
  @draw_about(@language.idiom.meaning(), edit rng)
}

// The other goods never have the idiom's noun, which could be taken for part of its count.
pub fn Cast.draw_idiom_and_more(self, edit rng: Rng) -> Statement {
  idiom = @language.idiom
  loop {
    var drawn = @draw_literal(edit rng)
    if drawn.more_goods is none or drawn.has_goods(idiom.noun) { continue }
    if rng.chance(0.5) { drawn.goods = idiom.meaning() } else { drawn.more_goods = idiom.meaning() }
    if @language.say(drawn).size <= max_tiles { return drawn }
  }
}
