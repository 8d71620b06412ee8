// The player's own theory of the language, right or wrong.
import ./puzzle { Puzzle }
import ./words { Word }

// A foreign tile is known by what it really means, which the player can't see. So a link is right
// if it goes from a word to itself.
pub type Notebook {
  pub readonly links: Map<Word, Word> = Map(),
  pub readonly suspect: Size? = none,  // the example that's marked as the idiom
  pub readonly hinted: Set<Word> = Set(),
}
  // No two tiles are linked to one meaning.
  claim every a, first in @links {
    every b, second in @links { a == b or first != second }
  }

  // A hint can't be taken back.
  claim every method {
    every tile in old @hinted { @hinted.has(tile) }
  }

pub fn Notebook.new() -> Notebook { Notebook {} }

// A meaning belongs to one tile, so it's taken from any other tile that has it.
pub fn Notebook.link(edit self, tile: Word, meaning: Word) {
  // The link is the one that was asked for, right or wrong, and no other link appears.
  claim @links.get(tile) == meaning
  claim every other: Word {
    had = (old @links).get(other)
    other == tile or @links.get(other) == if had == meaning { none } else { had }
  }

  claim @hinted == old @hinted and @suspect == old @suspect

  @links.retain((_, linked) => linked != meaning)
  @links[tile] = meaning
}

pub fn Notebook.unlink(edit self, tile: Word) { _ = @links.swap_remove(tile) }

pub fn Notebook.take_hint(edit self, tile: Word) {
  // A hint gives away one tile, and is counted.
  claim @links.get(tile) == tile and @hinted.has(tile)
  claim every other, linked in @links { other == tile or (old @links).get(other) == linked }

  @link(tile, tile)
  _ = @hinted.add(tile)
}

pub fn Notebook.toggle_suspect(edit self, example: Size) {
  @suspect = if @suspect == example { none } else { example }
}

pub fn Notebook.is_taken(self, meaning: Word) -> Bool {
  @links.any((_, linked) => linked == meaning)
}

// Returns whether an example's English has this meaning. It says nothing about which tile does, so
// the screen can show it without giving anything away.
pub fn is_in_translation(game: Puzzle, example: Size, meaning: Word) -> Bool {
  game.language.grammar.write(game.examples[example]).has(meaning)
}

test "a meaning moves to the tile that it was last linked to" {
  var notes = Notebook.new()
  notes.link(:noun(:goat), :noun(:hat))
  notes.link(:noun(:moon), :noun(:moon))
  notes.link(:noun(:hat), :noun(:hat))
  expect notes.links.get(:noun(:goat)) is none and notes.links.size == 2
  notes.unlink(:noun(:hat))
  expect not notes.is_taken(:noun(:hat)) and notes.is_taken(:noun(:moon))
}
