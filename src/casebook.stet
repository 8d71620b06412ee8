// Where the player is in the translated examples.
import ./judge
import ./puzzle { Puzzle }
import ./words { Word }

pub data Cursor { example: Size = 0, tile: Size = 0 }
pub type Step = left | right | up | down

pub fn tiles_of(game: Puzzle, example: Size) -> List<Word> {
  // The desk would read these tiles as the example's translation.
  claim judge.read(game.language, :into_foreign, result) == :sentence(game.examples[example])

  game.language.say(game.examples[example])
}

pub fn Cursor.word(self, game: Puzzle) -> Word { tiles_of(game, @example)[@tile] }

// Moving past an end comes round to the other one.
pub fn Cursor.moved(self, game: Puzzle, step: Step) -> Cursor {
  previous = (@example - 1).floor_mod(game.examples.size)
  next = (@example + 1) % game.examples.size
  match step {
    :left if @tile > 0 => Cursor { ..self, tile: @tile - 1 }
    :left => Cursor { example: previous, tile: last_tile(game, previous) }
    :right if @tile < last_tile(game, @example) => Cursor { ..self, tile: @tile + 1 }
    :right => Cursor { example: next }
    :up => Cursor { example: previous, tile: min(@tile, last_tile(game, previous)) }
    :down => Cursor { example: next, tile: min(@tile, last_tile(game, next)) }
  }
}

fn last_tile(game: Puzzle, example: Size) -> Size { tiles_of(game, example).size - 1 }

test "the cursor is always on a tile, and left undoes right" (steps: List<Step>) {
  game = Puzzle.new(:footbridge, 1)
  var cursor = Cursor {}
  for step in steps {
    cursor = cursor.moved(game, step)
    expect cursor.tile < tiles_of(game, cursor.example).size
    expect cursor.moved(game, :right).moved(game, :left) == cursor
  }
}
