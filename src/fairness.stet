// Checks that a puzzle is fair, which takes two things:
// - `is_well_formed` has the rules for the shift as a whole, which part of it needn't meet.
// - `can_be_worked_out` has what the player needs at each boat, from the examples that are in.
//
// The claims on Puzzle state the first. The second, and each check that it's made of, has a spec
// function of the same name in puzzle_spec.stet, which this code must never be merged with.
import ./arrivals { Arrival }
import ./examples { has_repeat }
import ./grammar { Grammar }
import ./language { Language }
import ./posting { Boat, Posting }
import ./puzzle_spec
import ./statement { Phrase, Statement }
import ./words { Color, Noun, Word }

pub fn is_fair(
  posting: Posting,
  language: Language,
  examples: [Statement],
  arrivals: [Arrival],
) -> Bool {
  claim if result {
    every boat: Boat {
      puzzle_spec.can_be_worked_out(
        language,
        examples.first_items(posting.by(boat).examples),
        arrivals.first_items(posting.by(boat).arrivals),
      )
    }
  }

  is_well_formed(posting, language, examples, arrivals) and posting.manifests.all(so_far => {
    can_be_worked_out(
      language,
      examples.first_items(so_far.examples),
      arrivals.first_items(so_far.arrivals),
    )
  })
}

fn is_well_formed(
  posting: Posting,
  language: Language,
  examples: [Statement],
  arrivals: [Arrival],
) -> Bool {
  not has_repeat(examples)
    and examples.count(example => language.uses_idiom(example)) == 1
    and not examples.any(example => means_idiom_literally(language, example))
    and not arrivals.any(arrival => means_idiom_literally(language, arrival.statement))
    and language.spellings.by_word.all((word, _) => shows(language, examples, word))
    and (posting.total().colors == 0 or has_colors(examples))
}

// Returns whether this is really about the idiom's three moons, with a color or without.
fn means_idiom_literally(language: Language, statement: Statement) -> Bool {
  statement.mentions(language.idiom.literal())
    or Color.all.any(color => statement.mentions(language.idiom.in_color(color)))
}

fn has_colors(examples: [Statement]) -> Bool {
  examples.any(example => example.all_goods().any(goods => goods.color is not none))
}

fn can_be_worked_out(language: Language, examples: [Statement], arrivals: [Arrival]) -> Bool {
  claim if result { puzzle_spec.can_be_worked_out(language, examples, arrivals) }

  idiom = language.idiom
  teaches_words = arrivals.all(arrival => shows_all(language, examples, arrival.statement))
    and examples.all(example => shows_all(language, examples, example))
    and shows_each_apart(language, examples)
  teaches_grammar = not Grammar.all().any(rival => is_trap(language, examples, arrivals, rival))
  teaches_idiom = examples.any(example => language.uses_idiom(example))
    or not arrivals.any(
      arrival => names(arrival.statement, idiom.sense) or names(arrival.statement, idiom.noun)
    )

  places_colors = not has_colors(examples)
    or examples.any(example => example.all_goods().any(goods => has_number_and_color(goods)))
  places_past = not examples.any(example => example.is_past)
    or examples.any(
      example => example.is_past and example.is_denied and not language.uses_idiom(example)
    )
  sorts_animals = examples.any(example => example.all_goods().any(goods => is_animals(goods)))

  teaches_words
    and teaches_grammar
    and teaches_idiom
    and places_colors
    and places_past
    and sorts_animals
}

fn shows(language: Language, examples: [Statement], word: Word) -> Bool {
  claim result == puzzle_spec.shows(language, examples, word)

  examples.any(example => not language.uses_idiom(example) and language.say(example).has(word))
}

fn shows_all(language: Language, examples: [Statement], statement: Statement) -> Bool {
  claim result == puzzle_spec.shows_all(language, examples, statement)

  language.say(statement).all(word => shows(language, examples, word))
}

fn shows_each_apart(language: Language, examples: [Statement]) -> Bool {
  claim if result { puzzle_spec.shows_each_apart(language, examples) }

  sentences = examples
    .filter(example => not language.uses_idiom(example))
    .map(example => language.say(example))
  words = language.spellings.by_word
  words.all((a, _) => {
    not sentences.any(tiles => tiles.has(a))
      or words.all((b, _) => a == b or sentences.any(tiles => tiles.has(a) != tiles.has(b)))
  })
}

fn writes_alike(language: Language, rival: Grammar, statement: Statement) -> Bool {
  claim result == puzzle_spec.writes_alike(language, rival, statement)

  rival.write(language.idiom.apply(statement)) == language.say(statement)
}

// Returns whether a player could settle on this grammar, and then be refused at the desk.
fn is_trap(language: Language, examples: [Statement], arrivals: [Arrival], rival: Grammar) -> Bool {
  claim result == puzzle_spec.is_trap(language, examples, arrivals, rival)

  examples.all(example => language.uses_idiom(example) or writes_alike(language, rival, example))
    and not arrivals.all(arrival => writes_alike(language, rival, arrival.statement))
}

fn names(statement: Statement, noun: Noun) -> Bool {
  claim result == puzzle_spec.names(statement, noun)

  statement.who.noun == noun or statement.has_goods(noun)
}

fn has_number_and_color(goods: Phrase) -> Bool {
  claim result == puzzle_spec.has_number_and_color(goods)

  goods.amount is :exactly(_) and goods.color is not none
}

fn is_animals(goods: Phrase) -> Bool {
  claim result == puzzle_spec.is_animals(goods)

  goods.noun.sort is :cargo and goods.noun.is_alive and goods.amount is not :one
}
