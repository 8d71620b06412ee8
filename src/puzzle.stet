// One game's language, examples and arrivals.
import random
import ./arrivals { Arrival, Direction }
import ./cast { Cast }
import ./examples { has_repeat }
import ./grammar { Grammar }
import ./language { Language }
import ./posting { Boat, Posting }
import ./puzzle_spec {
  can_be_worked_out, has_number_and_color, is_animals, is_trap, shows, shows_all, shows_apart,
  shows_each_apart, uses_idiom, writes_alike,
}
import ./statement { Statement }
import ./words { Color, Word }

pub type Seed = Int where it >= 0

pub type Puzzle {
  pub readonly posting: Posting,
  pub readonly seed: Seed,
  pub readonly language: Language,
  pub readonly examples: List<Statement>,
  pub readonly arrivals: List<Arrival>,
}
  // It has just what its posting brings.
  claim @examples.size == @posting.total().examples and @arrivals.size == @posting.total().arrivals

  // Every word and ending that an arrival needs is in an example that's meant literally.
  claim every arrival in @arrivals { shows_all(@language, @examples, arrival.statement) }

  // No two examples are the same sentence.
  claim every i in 0..@examples.size {
    every j in 0..i { @examples[i] != @examples[j] }
  }

  // Just one example has the idiom.
  claim @examples.count(example => uses_idiom(@language, example)) == 1

  // The idiom's words are never meant literally, so every sentence is heard as it was meant.
  claim every example in @examples { not example.mentions(@language.idiom.literal()) }
  claim every arrival in @arrivals { not arrival.statement.mentions(@language.idiom.literal()) }

  // Nor are they used with a color, since nobody could tell if that's still the idiom.
  claim every color: Color {
    every example in @examples { not example.mentions(@language.idiom.in_color(color)) }
      and every arrival in @arrivals {
        not arrival.statement.mentions(@language.idiom.in_color(color))
      }
  }

  // Every word of the idiom's example has its plain meaning in another.
  claim every example in @examples { shows_all(@language, @examples, example) }

  // So has every tile in the tray, and no two of those are always seen together.
  claim every word, _ in @language.spellings.by_word { shows(@language, @examples, word) }
  claim every a, _ in @language.spellings.by_word {
    every b, _ in @language.spellings.by_word { a == b or shows_apart(@language, @examples, a, b) }
  }

  // Any grammar that fits the literal examples also gives the right tiles for every arrival.
  claim every rival: Grammar { not is_trap(@language, @examples, @arrivals, rival) }

  // Two rules are the same in every grammar, but the player doesn't know that. So the examples show
  // whether a number or a color is nearer to its noun, and which ending an animal takes.
  claim @posting.total().colors == 0 or any example in @examples {
    has_number_and_color(example.goods) or has_number_and_color(example.more_goods)
  }
  claim any example in @examples { is_animals(example.goods) or is_animals(example.more_goods) }

  // No boat's arrivals lean on an example that comes later.
  claim every boat: Boat {
    can_be_worked_out(
      @language,
      @examples.first_items(@posting.by(boat).examples),
      @arrivals.first_items(@posting.by(boat).arrivals),
    )
  }

// The same posting and seed always give the same puzzle.
pub fn Puzzle.new(posting: Posting, seed: Seed) -> Puzzle {
  claim result.posting == posting and result.arrivals.size == posting.total().arrivals

  var rng = random.stream(seed, Int(posting))
  players = Cast.new(posting, edit rng)
  shown = examples.choose(players, edit rng)
  queue = arrivals.choose(players, shown, edit rng)
  Puzzle.checked(posting, seed, players.language, shown, queue) else panic("the puzzle is unfair")
}

// Returns none if the puzzle would be unfair.
fn Puzzle.checked(
  posting: Posting,
  seed: Seed,
  take language: Language,
  take examples: List<Statement>,
  take arrivals: List<Arrival>,
) -> Puzzle? {
  require examples.size == posting.total().examples, arrivals.size == posting.total().arrivals

  if not is_fair(posting, language, examples, arrivals) { return none }

  // By the last boat, everything is in.
  prove examples.first_items(posting.by(:third).examples) == examples
  prove arrivals.first_items(posting.by(:third).arrivals) == arrivals
  prove can_be_worked_out(language, examples, arrivals)
  Puzzle { posting, seed, language, examples, arrivals }
}

fn is_fair(
  posting: Posting,
  language: Language,
  examples: [Statement],
  arrivals: [Arrival],
) -> Bool {
  claim if result {
    every boat: Boat {
      can_be_worked_out(
        language,
        examples.first_items(posting.by(boat).examples),
        arrivals.first_items(posting.by(boat).arrivals),
      )
    }
  }

  idiom = language.idiom
  not has_repeat(examples)
    and examples.count(example => language.uses_idiom(example)) == 1
    and not examples.any(example => example.mentions(idiom.literal()))
    and not arrivals.any(arrival => arrival.statement.mentions(idiom.literal()))
    and not examples.any(example => colors_idiom(language, example))
    and not arrivals.any(arrival => colors_idiom(language, arrival.statement))
    and language.spellings.by_word.all((word, _) => is_shown(language, examples, word))
    and (posting.total().colors == 0 or examples.any(example => counts_colored_goods(example)))
    and posting.manifests.all(so_far => {
      leaves_no_guess(
        language,
        examples.first_items(so_far.examples),
        arrivals.first_items(so_far.arrivals),
      )
    })
}

fn leaves_no_guess(language: Language, examples: [Statement], arrivals: [Arrival]) -> Bool {
  claim if result { can_be_worked_out(language, examples, arrivals) }

  has_idiom = examples.any(example => language.uses_idiom(example))
  has_colors = examples.any(example => example.all_goods().any(goods => goods.color is not none))
  has_past = examples.any(example => example.is_past)
  arrivals.all(arrival => is_taught(language, examples, arrival.statement))
    and examples.all(example => is_taught(language, examples, example))
    and tells_words_apart(language, examples)
    and not Grammar.all().any(rival => misleads(language, examples, arrivals, rival))
    and (has_idiom or not arrivals.any(arrival => touches_idiom(language, arrival.statement)))
    and (not has_colors or examples.any(example => counts_colored_goods(example)))
    and (not has_past or examples.any(example => denies_past(language, example)))
    and examples.any(example => declares_animals(example))
}

fn is_shown(language: Language, examples: [Statement], word: Word) -> Bool {
  claim result == shows(language, examples, word)

  examples.any(example => not language.uses_idiom(example) and language.say(example).has(word))
}

fn is_taught(language: Language, examples: [Statement], statement: Statement) -> Bool {
  language.say(statement).all(word => is_shown(language, examples, word))
}

fn touches_idiom(language: Language, statement: Statement) -> Bool {
  [language.idiom.noun, language.idiom.sense].any(
    noun => statement.who.noun == noun or statement.has_goods(noun)
  )
}

fn denies_past(language: Language, example: Statement) -> Bool {
  example.is_past and example.is_denied and not language.uses_idiom(example)
}

fn colors_idiom(language: Language, statement: Statement) -> Bool {
  Color.all.any(color => statement.mentions(language.idiom.in_color(color)))
}

fn tells_words_apart(language: Language, examples: [Statement]) -> Bool {
  claim if result { shows_each_apart(language, examples) }

  sentences = examples
    .filter(example => not language.uses_idiom(example))
    .map(example => language.say(example))
  words = language.spellings.by_word
  words.all((a, _) => {
    not sentences.any(tiles => tiles.has(a))
      or words.all((b, _) => a == b or sentences.any(tiles => tiles.has(a) != tiles.has(b)))
  })
}

fn is_written_alike(language: Language, rival: Grammar, statement: Statement) -> Bool {
  claim result == writes_alike(language, rival, statement)

  rival.write(language.idiom.apply(statement)) == language.say(statement)
}

// Returns whether a player could settle on this grammar, and then be refused at the desk.
fn misleads(
  language: Language,
  examples: [Statement],
  arrivals: [Arrival],
  rival: Grammar,
) -> Bool {
  claim result == is_trap(language, examples, arrivals, rival)

  examples.all(
    example => language.uses_idiom(example) or is_written_alike(language, rival, example)
  ) and not arrivals.all(arrival => is_written_alike(language, rival, arrival.statement))
}

fn counts_colored_goods(example: Statement) -> Bool {
  example.all_goods().any(phrase => phrase.amount is :exactly(_) and phrase.color is not none)
}

fn declares_animals(example: Statement) -> Bool {
  example.all_goods().any(
    phrase => phrase.noun.sort is :cargo and phrase.noun.is_alive and phrase.amount is not :one
  )
}

// Returns the position of the example that has the idiom.
pub fn Puzzle.idiom_example(self) -> Size {
  @examples.find_where(example => @language.uses_idiom(example))
    else panic("one example has the idiom")
}

// Returns the examples that have come once this boat is in.
pub fn Puzzle.examples_by(self, boat: Boat) -> [Statement] {
  // Six come first and then four more at a time, and those that are in never change.
  claim result
    == if @posting is :ferry { @examples.first_items(6 + 4 * Int(boat)) } else { @examples[..] }

  @examples[..@posting.by(boat).examples]
}

// An arrival needs only words that the examples show by the time its own boat is in.
pub proof fn is_taught_by_its_boat(game: Puzzle, at: Size) {
  require at < game.arrivals.size
  claim shows_all(
    game.language,
    game.examples_by(game.posting.boat_after(at)),
    game.arrivals[at].statement,
  )

  spec boat = game.posting.boat_after(at)
  prove game.arrivals.first_items(game.posting.by(boat).arrivals)[at] == game.arrivals[at]
}

pub fn Puzzle.has_idiom_by(self, boat: Boat) -> Bool {
  @examples_by(boat).any(example => @language.uses_idiom(example))
}

// Returns the foreign tiles that have come by then, in the language's alphabetical order.
pub fn Puzzle.tiles_by(self, boat: Boat) -> List<Word> {
  claim every tile in result {
    any example in @examples_by(boat) { @language.sentence(example).has(tile) }
  }

  sentences = @examples_by(boat).map(example => @language.say(example))
  @language.vocabulary().filter(word => sentences.any(tiles => tiles.has(word)))
}

// Returns every meaning that has an English tile by then, with those of a kind together.
pub fn Puzzle.meanings_by(self, boat: Boat) -> List<Word> {
  claim every meaning in result {
    any example in @examples_by(boat) {
      @language.sentence(example).has(meaning)
        or (meaning == :noun(@language.idiom.sense) and uses_idiom(@language, example))
    }
  }

  var meanings = @tiles_by(boat)
  if @has_idiom_by(boat) { meanings.push(:noun(@language.idiom.sense)) }
  meanings.sorted_by(word => (word.group(), word.label()))
}

// Returns the tiles that an answer can be made from. They're the same for all of a boat's arrivals
// in one direction, so they say nothing about the answer.
pub fn Puzzle.tray_by(self, boat: Boat, direction: Direction) -> List<Word> {
  // It has nothing from a boat that isn't in, apart from English's one plural ending.
  claim every tile in result {
    @tiles_by(boat).has(tile) or @meanings_by(boat).has(tile) or tile == :ending(:all_nouns)
  }

  if direction is :into_foreign { return @tiles_by(boat) }
  var tiles =
    @meanings_by(boat).map(word => if word is :ending(_) { Word.ending(:all_nouns) } else { word })
  tiles.dedup()
  tiles
}
