const backward = Grammar {
  order: :goods_who_verb,
  numbers: :after,
  colors: :after,
  negation: :after,
  has_two_endings: true,
}

const denial = Statement {
  who: Phrase { noun: :spy, amount: :several },
  verb: :hide,
  goods: Phrase { noun: :hat, amount: :exactly(:two), color: :red },
  more_goods: Phrase { noun: :goat },
  is_denied: true,
}

fn labels(tiles: [Word]) -> Text { tiles.map(word => word.label()).join(" ") }

test "each grammar has its own order and endings" {
  expect labels(english.write(denial)) == "spy -s not hide two red hat -s and goat"
  expect labels(backward.write(denial)) == "hat -s thing red two and goat spy -s alive hide not"
}

test "an order puts the parts where its name says" {
  order = each(Order.all)
  statement = Statement { who: Phrase { noun: :spy }, verb: :hide, goods: Phrase { noun: :hat } }
  expect labels(Grammar { ..english, order }.write(statement))
    == order.name
      .replace("who", "spy")
      .replace("verb", "hide")
      .replace("goods", "hat")
      .replace("_", " ")
}

test "a number needs the plural ending, and the ending has to suit the noun" {
  expect backward.read([
    :noun(:hat),
    :number(:two),
    :noun(:spy),
    :verb(:hide),
  ]) fails :missing_ending(:hat)
  expect backward.read([
    :noun(:hat),
    :ending(:living),
    :noun(:spy),
    :verb(:hide),
  ]) fails :wrong_ending(:hat)
}

test "tiles that are missing, left over or out of order are no sentence" {
  expect english.read([]) fails :jumbled
  expect english.read([:noun(:spy), :verb(:hide)]) fails :jumbled
  expect english.read([:noun(:spy), :verb(:hide), :noun(:hat), :noun(:hat)]) fails :jumbled
  expect backward.read([:noun(:spy), :verb(:hide), :noun(:hat)]) fails :jumbled
}

test "the past is an ending straight after the verb, or a word that opens the sentence" {
  past = Statement { ..denial, is_past: true }
  expect labels(english.write(past)) == "spy -s not hide -ed two red hat -s and goat"
  expect labels(backward.write(past)) == "hat -s thing red two and goat spy -s alive hide -ed not"
  expect labels(Grammar { ..backward, past: :opener }.write(past))
    == "-ed hat -s thing red two and goat spy -s alive hide not"
}

test "a row with the past's mark anywhere else, or twice, is no sentence" (
  rules: Grammar,
  said: Statement,
) {
  present = rules.write(Statement { ..said, is_past: false })
  verb = present.find(:verb(said.verb)) else panic("a sentence has a verb")
  place = if rules.past is :opener { 0 } else { verb + 1 }
  past = present[..place] + [Word.past] + present[place..]
  expect rules.read(past) == Statement { ..said, is_past: true }
  expect not rules.read(present).is_past
  for row in [present, past] {
    for at in 0..=row.size {
      marked = row[..at] + [Word.past] + row[at..]
      if marked != past { expect rules.read(marked) fails _ }
    }
  }
}
