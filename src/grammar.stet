// Turns a statement into a row of tiles, and a row of tiles back into a statement. English tiles go
// through the same rules, with a grammar of their own.
part grammar_spec

import ./statement { Amount, Phrase, Statement }
import ./words { Color, Ending, Noun, Number, Word }

pub type Role = who | verb | goods

pub table Order  | first: Role | second: Role | third: Role {
  who_verb_goods | :who        | :verb        | :goods
  who_goods_verb | :who        | :goods       | :verb
  verb_who_goods | :verb       | :who         | :goods
  verb_goods_who | :verb       | :goods       | :who
  goods_who_verb | :goods      | :who         | :verb
  goods_verb_who | :goods      | :verb        | :who
}

pub type Side = before | after

// The past is marked by an ending straight after the verb, or by a word that opens the sentence.
pub type PastMark = ending | opener

// A number and a color each go on one side of their noun, and "not" on one side of its verb. If a
// number and a color share a side, the color is nearer to the noun.
pub data Grammar {
  order: Order,
  numbers: Side,
  colors: Side,
  negation: Side,
  has_two_endings: Bool,
  past: PastMark = :ending,
}

pub const english = Grammar {
  order: :who_verb_goods,
  numbers: :before,
  colors: :before,
  negation: :before,
  has_two_endings: false,
  past: :ending,
}

// Returns every grammar that a language could have, and English's.
pub fn Grammar.all() -> List<Grammar> {
  claim every grammar: Grammar { result.has(grammar) }

  Order.all.flat_map(order => Side.all.flat_map(numbers => Side.all.flat_map(colors => {
    Side.all.flat_map(negation => [false, true].flat_map(has_two_endings => {
      PastMark.all.map(past => Grammar { order, numbers, colors, negation, has_two_endings, past })
    }))
  })))
}

// Why a row of tiles isn't a sentence.
pub type Garble = missing_ending(Noun) | wrong_ending(Noun) | jumbled

pub fn Grammar.ending_for(self, noun: Noun) -> Ending {
  if not @has_two_endings { :all_nouns } else if noun.is_alive { :living } else { :lifeless }
}

pub fn Grammar.write(self, statement: Statement) -> List<Word> {
  claim result == sentence_tiles(self, statement)

  opener: List<Word> = if statement.is_past and @past is :opener { [:past] } else { [] }
  opener
    + @write_part(@order.first, statement)
    + @write_part(@order.second, statement)
    + @write_part(@order.third, statement)
}

fn Grammar.write_part(self, role: Role, statement: Statement) -> List<Word> {
  claim result == part_tiles(self, role, statement)

  match role {
    :who => @write_phrase(statement.who)
    :verb => @write_verb(statement)
    :goods => @write_goods(statement.goods, statement.more_goods)
  }
}

fn Grammar.write_verb(self, statement: Statement) -> List<Word> {
  var tiles = List<Word>()
  if @negation is :before and statement.is_denied { tiles.push(:negation) }
  tiles.push(:verb(statement.verb))
  if @past is :ending and statement.is_past { tiles.push(:past) }
  if @negation is :after and statement.is_denied { tiles.push(:negation) }
  tiles
}

fn Grammar.write_goods(self, goods: Phrase, more_goods: Phrase?) -> List<Word> {
  more = more_goods else return @write_phrase(goods)
  @write_phrase(goods) + [:conjunction] + @write_phrase(more)
}

pub fn Grammar.write_phrase(self, phrase: Phrase) -> List<Word> {
  claim result == phrase_tiles(self, phrase)

  var tiles = List<Word>()
  if @numbers is :before and phrase.amount is :exactly(number) { tiles.push(:number(number)) }
  if @colors is :before and phrase.color is some(color) { tiles.push(:color(color)) }
  tiles.push(:noun(phrase.noun))
  if phrase.amount is not :one { tiles.push(:ending(@ending_for(phrase.noun))) }
  if @colors is :after and phrase.color is some(color) { tiles.push(:color(color)) }
  if @numbers is :after and phrase.amount is :exactly(number) { tiles.push(:number(number)) }
  tiles
}

// Fails with a Garble unless the tiles are one whole sentence. It never mends or skips a tile.
pub fn Grammar.read(self, tiles: [Word]) -> Statement {
  // A row is only ever read as the statement that has exactly those tiles, in that order.
  claim if succeeds { sentence_tiles(self, result) == tiles }

  // Every sentence is understood, and has only one reading.
  claim every statement: Statement {
    if sentence_tiles(self, statement) == tiles { succeeds and result == statement }
  }

  // Every order has all three roles, so none of these placeholders is left.
  var found = Statement { who: Phrase { noun: :baker }, verb: :bring, goods: Phrase { noun: :hat } }
  var at: Size = 0
  prove every statement: Statement {
    if sentence_tiles(self, statement) == tiles { has_parts(self, tiles, statement) }
  } by {
    parts_are_apart(self, tiles, statement)
  }

  if @past is :opener { found.is_past = skip(tiles, edit at, :past) }
  @read_part(@order.first, tiles, edit at, edit found)
  @read_part(@order.second, tiles, edit at, edit found)
  @read_part(@order.third, tiles, edit at, edit found)
  if at < tiles.size { fail Garble.jumbled }
  found
}

fn Grammar.read_part(self, role: Role, tiles: [Word], edit at: Size, edit found: Statement) {
  require at <= tiles.size

  claim if succeeds {
    old at <= at <= tiles.size and tiles[old at..at] == part_tiles(self, role, found)
  }

  claim if succeeds { found == with_part(self, old found, role, found) }
  claim every statement: Statement {
    if is_next(self, tiles, old at, part_tiles(self, role, statement), role) {
      succeeds and found == with_part(self, old found, role, statement)
    }
  }

  match role {
    :who => found.who = @read_phrase(tiles, edit at)
    :verb => @read_verb(tiles, edit at, edit found)
    :goods => (found.goods, found.more_goods) = @read_goods(tiles, edit at)
  }
}

fn Grammar.read_verb(self, tiles: [Word], edit at: Size, edit found: Statement) {
  if @negation is :before { found.is_denied = skip(tiles, edit at, :negation) }
  some(:verb(verb)) = tiles.get(at) else fail Garble.jumbled
  found.verb = verb
  at += 1
  if @past is :ending { found.is_past = skip(tiles, edit at, :past) }
  if @negation is :after { found.is_denied = skip(tiles, edit at, :negation) }
}

fn Grammar.read_goods(self, tiles: [Word], edit at: Size) -> (Phrase, Phrase?) {
  goods = @read_phrase(tiles, edit at)
  if not skip(tiles, edit at, :conjunction) { return (goods, none) }
  (goods, @read_phrase(tiles, edit at))
}

fn Grammar.read_phrase(self, tiles: [Word], edit at: Size) -> Phrase {
  claim if succeeds {
    old at <= at <= tiles.size and tiles[old at..at] == phrase_tiles(self, result)
  }

  claim every phrase: Phrase {
    if is_next(self, tiles, old at, phrase_tiles(self, phrase), :who) {
      succeeds and result == phrase
    }
  }

  var number: Number? = none, color: Color? = none
  if @numbers is :before { number = read_number(tiles, edit at) }
  if @colors is :before { color = read_color(tiles, edit at) }
  some(:noun(noun)) = tiles.get(at) else fail Garble.jumbled
  at += 1

  is_plural = skip(tiles, edit at, :ending(@ending_for(noun)))
  if not is_plural and tiles.get(at) is some(:ending(_)) { fail Garble.wrong_ending(noun) }
  if @colors is :after { color = read_color(tiles, edit at) }
  if @numbers is :after { number = read_number(tiles, edit at) }

  count = number else return Phrase { noun, color, amount: if is_plural { :several } else { :one } }
  if not is_plural { fail Garble.missing_ending(noun) }
  Phrase { noun, color, amount: :exactly(count) }
}

fn read_number(tiles: [Word], edit at: Size) -> Number? {
  some(:number(number)) = tiles.get(at) else return none
  at += 1
  number
}

fn read_color(tiles: [Word], edit at: Size) -> Color? {
  some(:color(color)) = tiles.get(at) else return none
  at += 1
  color
}

// Steps over `word` if it comes next, and returns whether it did.
fn skip(tiles: [Word], edit at: Size, word: Word) -> Bool {
  if tiles.get(at) != word { return false }
  at += 1
  true
}
