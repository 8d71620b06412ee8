// One game's language, examples and arrivals.
import random
import ./arrivals { Arrival, Direction }
import ./cast { Cast }
import ./examples
import ./fairness
import ./grammar { Grammar }
import ./language { Language }
import ./posting { Boat, Posting }
import ./puzzle_spec {
  can_be_worked_out, has_number_and_color, is_animals, is_trap, shows, shows_all, shows_apart,
  uses_idiom,
}
import ./statement { Statement }
import ./words { Color, Word }

pub type Seed = Int where it >= 0

pub type Puzzle {
  pub readonly posting: Posting,
  pub readonly seed: Seed,
  pub readonly language: Language,
  pub readonly examples: List<Statement>,
  pub readonly arrivals: List<Arrival>,
}
  // It has just what its posting brings.
  claim @examples.size == @posting.total().examples and @arrivals.size == @posting.total().arrivals

  // It's fair, by the two halves of fairness.stet. First, the shift is well formed. No two examples
  // are the same sentence, and just one has the idiom.
  claim every i in 0..@examples.size {
    every j in 0..i { @examples[i] != @examples[j] }
  }

  claim @examples.count(example => uses_idiom(@language, example)) == 1

  // The idiom's words are never meant literally, so every sentence is heard as it was meant.
  claim every example in @examples { not example.mentions(@language.idiom.literal()) }
  claim every arrival in @arrivals { not arrival.statement.mentions(@language.idiom.literal()) }

  // Nor are they used with a color, since nobody could tell if that's still the idiom.
  claim every color: Color {
    every example in @examples { not example.mentions(@language.idiom.in_color(color)) }
      and every arrival in @arrivals {
        not arrival.statement.mentions(@language.idiom.in_color(color))
      }
  }

  // Every tile of the language is in an example that's meant literally.
  claim every word, _ in @language.spellings.by_word { shows(@language, @examples, word) }

  // Second, each boat's arrivals can be worked out from the examples that are in by then.
  claim every boat: Boat {
    can_be_worked_out(
      @language,
      @examples.first_items(@posting.by(boat).examples),
      @arrivals.first_items(@posting.by(boat).arrivals),
    )
  }

  // The rest follows, since everything is in by the last boat. Every word that an arrival or an
  // example needs is shown, and no two words are always seen together.
  claim every arrival in @arrivals { shows_all(@language, @examples, arrival.statement) }
  claim every example in @examples { shows_all(@language, @examples, example) }
  claim every a, _ in @language.spellings.by_word {
    every b, _ in @language.spellings.by_word { a == b or shows_apart(@language, @examples, a, b) }
  }

  // Any grammar that fits the literal examples also gives the right tiles for every arrival.
  claim every rival: Grammar { not is_trap(@language, @examples, @arrivals, rival) }

  // The examples show whether a number or a color is nearer to its noun, and which ending an animal
  // takes.
  claim @posting.total().colors == 0 or any example in @examples {
    has_number_and_color(example.goods) or has_number_and_color(example.more_goods)
  }
  claim any example in @examples { is_animals(example.goods) or is_animals(example.more_goods) }

// The same posting and seed always give the same puzzle.
pub fn Puzzle.new(posting: Posting, seed: Seed) -> Puzzle {
  claim result.posting == posting and result.arrivals.size == posting.total().arrivals

  var rng = random.stream(seed, Int(posting))
  cast = Cast.new(posting, edit rng)
  shown = examples.choose(cast, edit rng)
  queue = arrivals.choose(cast, shown, edit rng)
  Puzzle.checked(posting, seed, cast.language, shown, queue) else panic("the puzzle is unfair")
}

// Returns none if the puzzle would be unfair.
fn Puzzle.checked(
  posting: Posting,
  seed: Seed,
  take language: Language,
  take examples: List<Statement>,
  take arrivals: List<Arrival>,
) -> Puzzle? {
  require examples.size == posting.total().examples, arrivals.size == posting.total().arrivals

  if not fairness.is_fair(posting, language, examples, arrivals) { return none }

  // By the last boat, everything is in.
  prove examples.first_items(posting.by(:third).examples) == examples
  prove arrivals.first_items(posting.by(:third).arrivals) == arrivals
  prove can_be_worked_out(language, examples, arrivals)
  Puzzle { posting, seed, language, examples, arrivals }
}

// Returns the position of the example that has the idiom.
pub fn Puzzle.idiom_example(self) -> Size {
  claim every at, example in @examples { uses_idiom(@language, example) == (at == result) }

  @examples.find_where(example => @language.uses_idiom(example))
    else panic("one example has the idiom")
}

// Returns the examples that have come once this boat is in.
pub fn Puzzle.examples_by(self, boat: Boat) -> [Statement] {
  // Six come first and then four more at a time, and those that are in never change.
  claim result
    == if @posting is :ferry { @examples.first_items(6 + 4 * Int(boat)) } else { @examples[..] }

  @examples[..@posting.by(boat).examples]
}

// An arrival needs only words that the examples show by the time its own boat is in.
pub proof fn is_taught_by_its_boat(game: Puzzle, at: Size) {
  require at < game.arrivals.size
  claim shows_all(
    game.language,
    game.examples_by(game.posting.boat_after(at)),
    game.arrivals[at].statement,
  )
}

pub fn Puzzle.has_idiom_by(self, boat: Boat) -> Bool {
  @examples_by(boat).any(example => @language.uses_idiom(example))
}

// Returns the foreign tiles that have come by then, in the language's alphabetical order.
pub fn Puzzle.tiles_by(self, boat: Boat) -> List<Word> {
  claim every tile in result {
    any example in @examples_by(boat) { @language.sentence(example).has(tile) }
  }

  sentences = @examples_by(boat).map(example => @language.say(example))
  @language.vocabulary().filter(word => sentences.any(tiles => tiles.has(word)))
}

// Returns every meaning that has an English tile by then, with those of a kind together.
pub fn Puzzle.meanings_by(self, boat: Boat) -> List<Word> {
  claim every meaning in result {
    any example in @examples_by(boat) {
      @language.sentence(example).has(meaning)
        or (meaning == :noun(@language.idiom.sense) and uses_idiom(@language, example))
    }
  }

  var meanings = @tiles_by(boat)
  if @has_idiom_by(boat) { meanings.push(:noun(@language.idiom.sense)) }
  meanings.sorted_by(word => (word.group(), word.label()))
}

// Returns the tiles that an answer can be made from. They're the same for all of a boat's arrivals
// in one direction, so they say nothing about the answer.
pub fn Puzzle.tray_by(self, boat: Boat, direction: Direction) -> List<Word> {
  // It has nothing from a boat that isn't in, apart from English's one plural ending.
  claim every tile in result {
    @tiles_by(boat).has(tile) or @meanings_by(boat).has(tile) or tile == :ending(:all_nouns)
  }

  if direction is :into_foreign { return @tiles_by(boat) }
  var tiles =
    @meanings_by(boat).map(word => if word is :ending(_) { Word.ending(:all_nouns) } else { word })
  tiles.dedup()
  tiles
}
