// One game's language, examples and arrivals.
import random
import ./arrivals { Arrival }
import ./cast { Cast }
import ./examples
import ./language { Language }
import ./posting { Posting }
import ./statement { Statement }
import ./words { Word }

pub type Seed = Int where it >= 0

pub type Puzzle {
  pub readonly posting: Posting,
  pub readonly seed: Seed,
  pub readonly language: Language,
  pub readonly examples: List<Statement>,
  pub readonly arrivals: List<Arrival>,
}
  // Every word and ending that an arrival needs is in an example that's meant literally.
  claim every arrival in @arrivals {
    every word in @language.sentence(arrival.statement) {
      any example in @examples {
        not example.mentions(@language.idiom.meaning()) and @language.sentence(example).has(word)
      }
    }
  }

  // Just one example has the idiom.
  claim @examples.count(example => example.mentions(@language.idiom.meaning())) == 1

  // The idiom's words are never meant literally, so every sentence is heard as it was meant.
  claim every example in @examples { not example.mentions(@language.idiom.literal()) }
  claim every arrival in @arrivals { not arrival.statement.mentions(@language.idiom.literal()) }

// The same posting and seed always give the same puzzle.
pub fn Puzzle.new(posting: Posting, seed: Seed) -> Puzzle {
  var rng = random.stream(seed, Int(posting))
  players = Cast.new(posting, edit rng)
  shown = examples.choose(players, edit rng)
  queue = arrivals.choose(players, shown, edit rng)
  Puzzle.checked(posting, seed, players.language, shown, queue) else panic("the puzzle is unfair")
}

// Returns none if the puzzle would be unfair.
fn Puzzle.checked(
  posting: Posting,
  seed: Seed,
  take language: Language,
  take examples: List<Statement>,
  take arrivals: List<Arrival>,
) -> Puzzle? {
  idiom = language.idiom
  if examples.count(example => example.mentions(idiom.meaning())) != 1 { return none }
  if examples.any(example => example.mentions(idiom.literal())) { return none }
  if arrivals.any(arrival => arrival.statement.mentions(idiom.literal())) { return none }
  if not arrivals.all(arrival => is_taught(language, examples, arrival.statement)) { return none }
  Puzzle { posting, seed, language, examples, arrivals }
}

fn is_taught(language: Language, examples: [Statement], statement: Statement) -> Bool {
  language.say(statement).all(word => examples.any(example => {
    not example.mentions(language.idiom.meaning()) and language.say(example).has(word)
  }))
}

// Returns the position of the example that has the idiom.
pub fn Puzzle.idiom_example(self) -> Size {
  @examples.find_where(example => example.mentions(@language.idiom.meaning()))
    else panic("one example has the idiom")
}

// Returns every meaning that has an English tile, with those of a kind together.
pub fn Puzzle.meanings(self) -> List<Word> {
  (@language.vocabulary() + [:noun(@language.idiom.sense)]).sorted_by(
    word => (word.group(), word.label())
  )
}
