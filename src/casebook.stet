// Where the player is in the translated examples.
import ./judge
import ./posting { Boat, Posting }
import ./puzzle { Puzzle }
import ./words { Word }

pub data Cursor { example: Size = 0, tile: Size = 0 }
pub type Step = left | right | up | down

pub fn tiles_of(game: Puzzle, example: Size) -> List<Word> {
  // The desk would read these tiles as the example's translation.
  claim judge.read(game.language, :into_foreign, result) == :sentence(game.examples[example])

  game.language.say(game.examples[example])
}

pub fn Cursor.word(self, game: Puzzle) -> Word { tiles_of(game, @example)[@tile] }

// Returns where the examples that this boat brings begin.
pub fn Cursor.at_start_of(posting: Posting, boat: Boat) -> Cursor {
  Cursor { example: posting.examples_before(boat) }
}

// Moving past an end of the examples that are in comes round to the other one.
pub fn Cursor.moved(self, game: Puzzle, boat: Boat, step: Step) -> Cursor {
  count = game.examples_by(boat).size
  previous = (@example - 1).floor_mod(count)
  next = (@example + 1) % count
  match step {
    :left if @tile > 0 => Cursor { ..self, tile: @tile - 1 }
    :left => Cursor { example: previous, tile: last_tile(game, previous) }
    :right if @tile < last_tile(game, @example) => Cursor { ..self, tile: @tile + 1 }
    :right => Cursor { example: next }
    :up => Cursor { example: previous, tile: min(@tile, last_tile(game, previous)) }
    :down => Cursor { example: next, tile: min(@tile, last_tile(game, next)) }
  }
}

fn last_tile(game: Puzzle, example: Size) -> Size { tiles_of(game, example).size - 1 }

test "the cursor is always on a tile, and left undoes right" (
  steps: List<Step>,
  posting: Posting,
  boat: Boat,
) {
  game = Puzzle.new(posting, 1)
  var cursor = Cursor {}
  for step in steps {
    cursor = cursor.moved(game, boat, step)
    expect cursor.example < game.examples_by(boat).size
    expect cursor.tile < tiles_of(game, cursor.example).size
    expect cursor.moved(game, boat, :right).moved(game, boat, :left) == cursor
  }
}
