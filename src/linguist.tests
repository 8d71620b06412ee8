// A slow, plain model of a player who knows English, and works a language out from what's printed.
// It has its own rules for writing and reading, and must never call the game's.
import ./statement { Amount, Phrase, Statement }
import ./words { Color, Noun, Number, Verb, Word }

// A translation, and the spellings of the tiles under it.
pub data Example { english: Text, faces: List<Text> }

// Which plurals take the first of two endings. The game only has `all_alike` and `by_life`, but the
// player doesn't know that.
pub type Plurals = all_alike | by_life | by_person | by_role

// Where the mark of the past goes. The game only has the first two. The last two have any "not"
// between the mark and the verb.
pub type PastPlace = after_verb | first | last | before_verb | after_not | before_not

// `order` has an s, a v and an o, for the subject, the verb and the object.
pub data Rules {
  order: Text,
  is_number_first: Bool,
  is_color_first: Bool,
  is_color_nearer: Bool,
  is_not_first: Bool,
  plurals: Plurals,
  past: PastPlace,
}

pub fn english_rules() -> Rules {
  Rules {
    order: "svo",
    is_number_first: true,
    is_color_first: true,
    is_color_nearer: true,
    is_not_first: true,
    plurals: :all_alike,
    past: :after_verb,
  }
}

fn beside(core: [Word], extra: Word?, is_first: Bool) -> List<Word> {
  word = extra else return core
  if is_first { [word] + core } else { core + [word] }
}

fn Rules.ending(self, noun: Noun, is_subject: Bool) -> Word {
  is_living = match @plurals {
    :all_alike => return :ending(:all_nouns)
    :by_life => noun.is_alive
    :by_person => noun.sort is :traveler
    :by_role => is_subject
  }

  :ending(if is_living { :living } else { :lifeless })
}

pub fn Rules.phrase(self, phrase: Phrase, is_subject: Bool = false) -> List<Word> {
  var noun: List<Word> = [:noun(phrase.noun)]
  if phrase.amount is not :one { noun.push(@ending(phrase.noun, is_subject)) }
  color = phrase.color.map(shade => Word.color(shade))
  number: Word? = if phrase.amount is :exactly(count) { Word.number(count) } else { none }
  if @is_color_nearer {
    beside(beside(noun, color, @is_color_first), number, @is_number_first)
  } else {
    beside(beside(noun, number, @is_number_first), color, @is_color_first)
  }
}

fn Rules.marked(
  self,
  said: Statement,
  core: [Word],
  before: PastPlace,
  after: PastPlace,
) -> List<Word> {
  if said.is_past and (@past == before or @past == after) {
    beside(core, Word.past, @past == before)
  } else {
    core
  }
}

pub fn Rules.write(self, said: Statement) -> List<Word> {
  negation: Word? = if said.is_denied { Word.negation } else { none }
  var goods = @phrase(said.goods)
  if said.more_goods is some(more) { goods += [Word.conjunction] + @phrase(more) }
  verb = @marked(said, [:verb(said.verb)], :before_verb, :after_verb)
  row = @order.char_list().flat_map(part => match part {
    's' => @phrase(said.who, is_subject: true)
    'v' => @marked(said, beside(verb, negation, @is_not_first), :before_not, :after_not)
    else => goods
  })

  @marked(said, row, :first, :last)
}

// Returns the phrase that has these words, whatever their order.
fn gather(row: [Word]) -> Phrase? {
  var noun: Noun? = none, amount = Amount.one, color: Color? = none
  for word in row {
    match word {
      :noun(found) => noun = found
      :color(found) => color = found
      :number(found) => amount = :exactly(found)
      :ending(_) if amount is :one => amount = :several
      else => {}
    }
  }

  Phrase { noun: try noun, amount, color }
}

// Tries every way to cut the row in three, until one gives a statement that's written just so.
pub fn Rules.read(self, row: [Word]) -> Statement? {
  verb = try Verb.all.first_where(verb => row.has(:verb(verb)))
  for second in 0..row.size {
    for third in second..row.size {
      parts = [row[..second], row[second..third], row[third..]]
      goods = parts[@order.find_or_end('o')].split_where(word => word is :conjunction).list()
      said = Statement {
        who: gather(parts[@order.find_or_end('s')]) else continue,
        verb,
        goods: gather(goods[0]) else continue,
        more_goods: gather(goods.get(1) else []),
        is_denied: row.has(:negation),
        is_past: row.has(:past),
      }

      if @write(said) == row { return said }
    }
  }

  none
}

// Returns where a row of English tiles has the "-s" of "sells". That's where the row so far only
// lacks its goods to say what one traveler does.
pub fn verb_ending(row: [Word]) -> Size? {
  if row.has(:negation) or row.has(:past) { return none }
  for at, word in row {
    so_far = english_rules().read(row[..at] + [Word.noun(:hat)]) else continue
    if word is :ending(_) and row.get(at + 1) != word and so_far.who.amount is :one {
      if row[at - 1] == :verb(so_far.verb) and so_far.more_goods is none { return at }
    }
  }

  none
}

fn printed_phrase(printed: [Str]) -> Phrase {
  noun = Noun.all.first_where(noun => printed.last() == noun.name or printed.last() == noun.plural)
    else panic("there's no noun in {printed}")
  number = Number.all.first_where(number => printed.has(number.name))
  plain: Amount = if printed.last() == noun.plural { :several } else { :one }
  Phrase {
    noun,
    amount: if number is some(count) { :exactly(count) } else { plain },
    color: Color.all.first_where(color => printed.has(color.name)),
  }
}

fn printed_verb(printed: Str) -> Verb? {
  Verb.all.first_where(verb => printed.trim_suffix("s") == verb.name or printed == verb.past)
}

// Reads a sentence such as "The kings do not sell a hat and two goats."
pub fn understand(english: Str) -> Statement {
  printed =
    english.trim_suffix(".").words().filter(word => word is not "does" | "do" | "did" | "not")
  at = printed.find_where(word => printed_verb(word) is not none)
    else panic("there's no verb in {english}")
  parts = printed[at + 1..].split_where(word => word == "and").list()
  var goods = parts.map(part => printed_phrase(part))

  // After a plural, a color can carry on to a noun that has no word before it, as in "gold goats
  // and whales". This reader always takes it to.
  if parts.get(1)?.size == 1 and goods[0].amount is not :one { goods[1].color = goods[0].color }

  verb = printed_verb(printed[at]) else panic("it was just found")
  Statement {
    who: printed_phrase(printed[..at]),
    verb,
    goods: goods[0],
    more_goods: goods.get(1),
    is_denied: english.contains(" not "),
    is_past: english.contains(" did ") or printed[at] == verb.past,
  }
}

// Joins each ending to its word.
pub fn print(faces: [Text]) -> Text { faces.join(" ").replace(" -", "-") }

// The example at `odd_one` says `literally`, and means `sense`.
pub data Saying { odd_one: Size, literally: Phrase, sense: Phrase }

// One way to explain a casebook, which needn't have the idiom yet.
pub data Theory { rules: Rules, meanings: Map<Text, Word>, saying: Saying? }

pub fn Theory.idiom(self) -> Saying { @saying else panic("the casebook has no idiom") }

// Returns the nouns that the English has, and that have no foreign tile.
pub fn Theory.senses(self) -> List<Noun> {
  if @saying is some(known) and known.sense.noun is not :mystery { [known.sense.noun] } else { [] }
}

fn reworded(said: Statement, from: Phrase, to: Phrase) -> Statement {
  var changed = said
  if said.who == from { changed.who = to }
  if said.goods == from { changed.goods = to }
  if said.more_goods == from { changed.more_goods = to }
  changed
}

pub fn Theory.say(self, meant: Statement) -> List<Text>? {
  known = @saying else return @spell(@rules.write(meant))
  @spell(@rules.write(reworded(meant, known.sense, known.literally)))
}

// It's none if the casebook has no tile for one of the words.
pub fn Theory.spell(self, row: [Word]) -> List<Text>? {
  var faces = List<Text>()
  for word in row {
    faces.push((try @meanings.entry_list().first_where(entry => entry.value == word)).key)
  }

  faces
}

pub fn Theory.hear(self, faces: [Text]) -> Statement? {
  var row = List<Word>()
  for face in faces { row.push(try @meanings.get(face)) }
  said = try @rules.read(row)
  known = @saying else return said
  reworded(said, known.literally, known.sense)
}

// Returns every theory that fits the examples.
pub fn theories(casebook: [Example]) -> List<Theory> {
  endings =
    Set.of(casebook.flat_map(example => example.faces.filter(face => face.starts_with("-"))))
  meant = casebook.map(example => understand(example.english))
  places = PastPlace.all.filter(place => place is :after_verb or meant.any(said => said.is_past))
  var fitting = List<Theory>()
  for order in ["svo", "sov", "vso", "vos", "osv", "ovs"] {
    for plurals in Plurals.all.filter(rule => (rule is :all_alike) == (endings.size == 1)) {
      for bits in 0..16 {
        rules = Rules {
          order,
          is_number_first: (bits & 1) != 0,
          is_color_first: (bits & 2) != 0,
          is_color_nearer: (bits & 4) != 0,
          is_not_first: (bits & 8) != 0,
          plurals,
          past: :after_verb,
        }

        fitting.append(places.filter_map(past => explain(Rules { ..rules, past }, casebook, meant)))
      }
    }
  }

  fitting
}

// All but at most one of the examples have to match word for word, with one meaning for each
// spelling and one spelling for each meaning. The last has to be made of words that the others have
// taught.
fn explain(rules: Rules, casebook: [Example], meant: [Statement]) -> Theory? {
  var meanings = Map<Text, Word>(), faces = Map<Word, Text>(), odd_ones = List<Size>()
  for at, example in casebook {
    row = rules.write(meant[at])
    if row.size != example.faces.size {
      odd_ones.push(at)
      continue
    }

    for position, face in example.faces {
      if meanings.get_or_insert(face, row[position]) != row[position] { return none }
      if faces.get_or_insert(row[position], face) != face { return none }
    }
  }

  if odd_ones.is_empty() { return Theory { rules, meanings, saying: none } }
  [odd_one] = odd_ones else return none
  for noun in Noun.all {
    for number in Number.all {
      literally = Phrase { noun, amount: :exactly(number) }
      row = rules.write(Statement { ..meant[odd_one], goods: literally })
      if row.map(word => "{faces.get(word) else "?"}") == casebook[odd_one].faces {
        return Theory {
          rules,
          meanings,
          saying: Saying { odd_one, literally, sense: meant[odd_one].goods },
        }
      }
    }
  }

  none
}
