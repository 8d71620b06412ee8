// The row of tiles that the player is arranging, with a caret between two of them.
import ./words { Word }

pub type Rack { pub readonly tiles: List<Word> = [], pub readonly caret: Size = 0 }
  claim @caret <= @tiles.size

pub fn Rack.new() -> Rack { Rack {} }

pub fn Rack.add(edit self, tile: Word) {
  @tiles.insert(@caret, tile)
  @caret += 1
}

pub fn Rack.remove_before_caret(edit self) {
  if @caret == 0 { return }
  @caret -= 1
  _ = @tiles.remove(@caret)
}

pub fn Rack.remove_after_caret(edit self) {
  if @caret < @tiles.size { _ = @tiles.remove(@caret) }
}

pub fn Rack.move_left(edit self) {
  if @caret > 0 { @caret -= 1 }
}

pub fn Rack.move_right(edit self) {
  if @caret < @tiles.size { @caret += 1 }
}

// Sliding moves the tile before the caret, and the caret goes with it.
pub fn Rack.slide_left(edit self) {
  if @caret < 2 { return }
  @tiles.swap(@caret - 2, @caret - 1)
  @caret -= 1
}

pub fn Rack.slide_right(edit self) {
  if @caret == 0 or @caret == @tiles.size { return }
  @tiles.swap(@caret - 1, @caret)
  @caret += 1
}

test "tiles are added, slid and removed at the caret" {
  var row = Rack.new()
  for tile in [Word.negation, Word.conjunction, Word.noun(:hat)] { row.add(tile) }
  for _ in 0..3 { row.slide_left() }
  expect row.tiles == [:noun(:hat), :negation, :conjunction] and row.caret == 1
  row.slide_right()
  row.remove_after_caret()
  row.move_left()
  row.add(:noun(:cat))
  expect row.tiles == [:negation, :noun(:cat), :noun(:hat)]
  for _ in 0..3 { row.remove_before_caret() }
  expect row.tiles == [:noun(:hat)] and row.caret == 0
}
