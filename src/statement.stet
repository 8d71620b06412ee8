// What a declaration means, whichever language it's in.
import ./words { Color, Noun, Number, Verb }

pub type Amount = one | several | exactly(Number)
pub data Phrase { noun: Noun, amount: Amount = :one, color: Color? = none }

pub data Statement {
  who: Phrase,
  verb: Verb,
  goods: Phrase,
  more_goods: Phrase? = none,
  is_denied: Bool = false,
}

pub fn Statement.all_goods(self) -> List<Phrase> {
  if @more_goods is some(more) { [@goods, more] } else { [@goods] }
}

// Returns the phrase with no article, as in "two red goats" or "goat".
pub fn Phrase.bare(self) -> Text {
  number = if @amount is :exactly(count) { "{count.name} " } else { "" }
  color = if @color is some(shade) { "{shade.name} " } else { "" }
  "{number}{color}{if @amount is :one { @noun.name } else { @noun.plural }}"
}

// No noun or color begins with a vowel, so the article is never "an".
pub fn Phrase.english(self) -> Text {
  if @amount is :one { "a {@bare()}" } else { @bare() }
}

pub fn Statement.english(self) -> Text {
  is_singular = @who.amount is :one
  verb = if @is_denied {
    "{if is_singular { "does" } else { "do" }} not {@verb.name}"
  } else {
    "{@verb.name}{if is_singular { "s" } else { "" }}"
  }

  "The {@who.bare()} {verb} {@all_goods().map(phrase => phrase.english()).join(" and ")}."
}
