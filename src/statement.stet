// What a declaration means, whichever language it's in.
import ./words { Color, Noun, Number, Verb }

pub type Amount = one | several | exactly(Number)
pub data Phrase { noun: Noun, amount: Amount = :one, color: Color? = none }

pub data Statement {
  who: Phrase,
  verb: Verb,
  goods: Phrase,
  more_goods: Phrase? = none,
  is_denied: Bool = false,
  is_past: Bool = false,
}

pub fn Statement.all_goods(self) -> List<Phrase> {
  if @more_goods is some(more) { [@goods, more] } else { [@goods] }
}

pub fn Statement.has_goods(self, noun: Noun) -> Bool {
  @goods.noun == noun or @more_goods?.noun == noun
}

pub fn Statement.mentions(self, phrase: Phrase) -> Bool {
  @who == phrase or @goods == phrase or @more_goods == phrase
}

pub fn Statement.replacing(self, from: Phrase, to: Phrase) -> Statement {
  Statement {
    ..self,
    who: if @who == from { to } else { @who },
    goods: if @goods == from { to } else { @goods },
    more_goods: if @more_goods == from { to } else { @more_goods },
  }
}

// Returns the phrase with no article, as in "two red goats" or "goat".
pub fn Phrase.bare(self) -> Text {
  number = if @amount is :exactly(count) { "{count.name} " } else { "" }
  color = if @color is some(shade) { "{shade.name} " } else { "" }
  "{number}{color}{if @amount is :one { @noun.name } else { @noun.plural }}"
}

// No noun or color begins with a vowel, so the article is never "an".
pub fn Phrase.english(self) -> Text {
  if @amount is :one { "a {@bare()}" } else { @bare() }
}

pub fn Statement.english(self) -> Text {
  is_singular = @who.amount is :one
  verb = if @is_past {
    @past_verb()
  } else if @is_denied {
    "{if is_singular { "does" } else { "do" }} not {@verb.name}"
  } else {
    "{@verb.name}{if is_singular { "s" } else { "" }}"
  }

  "The {@who.bare()} {verb} {@english_goods()}."
}

// Without its "some", "gold goats and some whales" could mean that the whales are gold too.
fn Statement.english_goods(self) -> Text {
  more = @more_goods else return @goods.english()
  needs_some = @goods.amount is not :one
    and @goods.color is not none
    and more.amount is :several
    and more.color is none
  "{@goods.english()} and {if needs_some { "some " } else { "" }}{more.english()}"
}

pub fn Statement.past_verb(self) -> Text {
  if @is_denied { "did not {@verb.name}" } else { @verb.past }
}

// The number of things that an amount counts. "Several" counts none of them.
table counted(amount: Amount) -> Int {
  :several         => 0
  :one             => 1
  :exactly(:two)   => 2
  :exactly(:three) => 3
}

// Compares only how many things there are, whatever their nouns and colors.
pub fn are_as_many(a: [Phrase], b: [Phrase]) -> Bool {
  a.sum(goods => counted(goods.amount)) == b.sum(goods => counted(goods.amount))
    and a.any(goods => goods.amount is :several) == b.any(goods => goods.amount is :several)
}

// How much of one kind of thing is declared. `has_more` is for a plural with no number.
data Tally { count: Int = 0, has_more: Bool = false }

fn Statement.tally(self, kind: Phrase) -> Tally {
  first = @goods.tally(kind)
  more = @more_goods else return first
  second = more.tally(kind)
  Tally { count: first.count + second.count, has_more: first.has_more or second.has_more }
}

fn Phrase.tally(self, kind: Phrase) -> Tally {
  if @noun != kind.noun or @color != kind.color { return Tally {} }
  Tally { count: counted(@amount), has_more: @amount is :several }
}

// Goods can be listed in either order, and "a goat and a goat" are two goats.
pub fn Statement.has_same_goods(self, other: Statement) -> Bool {
  claim result == lists_same_goods(self, other)

  (@all_goods() + other.all_goods()).all(kind => @tally(kind) == other.tally(kind))
}

pub fn Statement.means_same(self, other: Statement) -> Bool {
  claim result == has_same_meaning(self, other)

  @who == other.who
    and @verb == other.verb
    and @is_denied == other.is_denied
    and @is_past == other.is_past
    and @has_same_goods(other)
}

// Two statements mean the same if the same people do the same thing to the same goods, in the
// same tense.
pub spec fn has_same_meaning(a: Statement, b: Statement) -> Bool {
  a.who == b.who
    and a.verb == b.verb
    and a.is_denied == b.is_denied
    and a.is_past == b.is_past
    and lists_same_goods(a, b)
}

pub spec fn lists_same_goods(a: Statement, b: Statement) -> Bool {
  every noun: Noun {
    every color: Color? {
      number_of(a.goods, noun, color) + number_of(a.more_goods, noun, color)
          == number_of(b.goods, noun, color) + number_of(b.more_goods, noun, color)
        and has_several(a, noun, color) == has_several(b, noun, color)
    }
  }
}

spec fn number_of(goods: Phrase?, noun: Noun, color: Color?) -> Int {
  if goods == Phrase { noun, color, amount: :one } { return 1 }
  if goods == Phrase { noun, color, amount: :exactly(:two) } { return 2 }
  if goods == Phrase { noun, color, amount: :exactly(:three) } { return 3 }
  0
}

spec fn has_several(statement: Statement, noun: Noun, color: Color?) -> Bool {
  several = Phrase { noun, color, amount: :several }
  statement.goods == several or statement.more_goods == several
}

// Nobody loses a stamp for naming the goods in the other order.
pub proof fn order_of_goods_is_ignored(statement: Statement, first: Phrase, second: Phrase) {
  claim Statement { ..statement, goods: first, more_goods: second }.means_same(Statement {
    ..statement,
    goods: second,
    more_goods: first,
  })
}

// Nothing is smuggled in on a statement that passes for one that doesn't name it.
pub proof fn nothing_is_smuggled(a: Statement, b: Statement) {
  claim if a.means_same(b) {
    every phrase in a.all_goods() { b.all_goods().any(other => other.noun == phrase.noun) }
  }
}
