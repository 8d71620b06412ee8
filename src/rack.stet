// The row of tiles that the player is arranging, with a caret between two of them.
import ./words { Word }

pub type Rack { pub readonly tiles: List<Word> = [], pub readonly caret: Size = 0 }
  claim @caret <= @tiles.size

pub fn Rack.new() -> Rack { Rack {} }

spec fn Rack.before_caret(self) -> [Word] { @tiles[..@caret] }
spec fn Rack.after_caret(self) -> [Word] { @tiles[@caret..] }

// Says that the tiles on either side of `gap` have changed places, and that no other has moved.
spec fn is_swap(before: [Word], after: [Word], gap: Int) -> Bool {
  0 < gap < before.size
    and after == before[..gap - 1] + [before[gap], before[gap - 1]] + before[gap + 1..]
}

pub fn Rack.add(edit self, tile: Word) {
  claim @tiles == old @before_caret() + [tile] + old @after_caret() and @caret == old @caret + 1

  @tiles.insert(@caret, tile)
  @caret += 1
}

pub fn Rack.remove_before_caret(edit self) {
  claim @after_caret() == old @after_caret()
  claim @before_caret() == (old @before_caret())[..max(old @caret - 1, 0)]

  if @caret == 0 { return }
  @caret -= 1
  _ = @tiles.remove(@caret)
}

pub fn Rack.remove_after_caret(edit self) {
  claim @before_caret() == old @before_caret()
  claim @after_caret() == (old @tiles)[min(old @caret + 1, old @tiles.size)..]

  if @caret < @tiles.size { _ = @tiles.remove(@caret) }
}

pub fn Rack.move_left(edit self) {
  claim @tiles == old @tiles and @caret == max(old @caret - 1, 0)

  if @caret > 0 { @caret -= 1 }
}

pub fn Rack.move_right(edit self) {
  claim @tiles == old @tiles and @caret == min(old @caret + 1, @tiles.size)

  if @caret < @tiles.size { @caret += 1 }
}

// Sliding moves the tile before the caret, and the caret goes with it.
pub fn Rack.slide_left(edit self) {
  claim if old @caret < 2 {
    self == old self
  } else {
    @caret == old @caret - 1 and is_swap(old @tiles, @tiles, @caret)
  }

  if @caret < 2 { return }
  @tiles.swap(@caret - 2, @caret - 1)
  @caret -= 1
}

pub fn Rack.slide_right(edit self) {
  claim if 0 < old @caret < old @tiles.size {
    @caret == old @caret + 1 and is_swap(old @tiles, @tiles, old @caret)
  } else {
    self == old self
  }

  if @caret == 0 or @caret == @tiles.size { return }
  @tiles.swap(@caret - 1, @caret)
  @caret += 1
}

test "tiles are added, slid and removed at the caret" {
  var row = Rack.new()
  for tile in [Word.negation, Word.conjunction, Word.noun(:hat)] { row.add(tile) }
  for _ in 0..3 { row.slide_left() }
  expect row.tiles == [:noun(:hat), :negation, :conjunction] and row.caret == 1
  row.slide_right()
  row.remove_after_caret()
  row.move_left()
  row.add(:noun(:cat))
  expect row.tiles == [:negation, :noun(:cat), :noun(:hat)]
  for _ in 0..3 { row.remove_before_caret() }
  expect row.tiles == [:noun(:hat)] and row.caret == 0
}
