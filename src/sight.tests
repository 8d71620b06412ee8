// Reads tiles and text off a screen, by where they are and how they look.
import extra/tui { Frame, Run, Style }
import ./page

// `key` is what's written just before the tile, and `note` is what's under it.
pub data Tile { face: Text, style: Style, key: Text, note: Text, row: Size }

pub data Sight { rows: List<List<Run>> }

// Leaves out the last column, which is for the scrollbar.
pub fn Sight.of(frame: Frame) -> Sight {
  var cropped = Frame.new((frame.columns - 1, frame.rows))
  cropped.put_frame(0, 0, frame)
  Sight { rows: cropped.runs() }
}

pub fn Sight.line(self, row: Size) -> Text { @rows[row].map(piece => piece.text).join("") }

// Returns all of the text as one line, however it was wrapped.
pub fn Sight.prose(self) -> Text {
  @rows.flat_map(row => row.map(piece => piece.text) + [" "]).join("").words().list().join(" ")
}

pub fn Sight.part(self, first: Size, end: Size) -> Sight { Sight { rows: @rows[first..end] } }

// Returns the rows above the first one that has this text, and the rest.
pub fn Sight.cut(self, text: Str) -> (Sight, Sight) {
  for row in 0..@rows.size {
    if @line(row).contains(text) { return (@part(0, row), @part(row, @rows.size)) }
  }

  panic("\"{text}\" isn't in sight: {@prose()}")
}

fn is_tile(piece: Run) -> Bool {
  [page.foreign_tile, page.english_tile, page.twin_tile, page.chosen_tile].has(piece.style)
}

// Returns the tiles in reading order.
pub fn Sight.tiles(self) -> List<Tile> {
  var tiles = List<Tile>()
  for row, pieces in @rows {
    var end = Size.largest(), found = List<Tile>()
    for at, piece in reverse pieces {
      if not is_tile(piece) { continue }
      start = tui.row_width(pieces[..at])
      found.insert(0, Tile {
        face: piece.text.trim_chars(ascii_set(" []")),
        style: piece.style,
        key: pieces[..at].last()?.text else "",
        note: @note(row + 1, start, end),
        row,
      })

      end = start
    }

    tiles.append(found)
  }

  tiles
}

fn characters(pieces: [Run]) -> List<Run> {
  pieces.flat_map(piece => piece.text.char_list().map(c => Run { ..piece, text: "{c}" }))
}

// Returns a run for each character that isn't a space.
pub fn marks(pieces: [Run]) -> List<Run> { characters(pieces).filter(cell => cell.text != " ") }

// Returns what's written between two columns. A row of tiles has no notes in it.
fn Sight.note(self, row: Size, start: Size, end: Size) -> Text {
  pieces = @rows.get(row) else return ""
  if pieces.any(piece => is_tile(piece)) { return "" }
  all = characters(pieces)
  all[min(start, all.size)..min(end, all.size)].map(cell => cell.text).join("").trim()
}

pub fn Sight.faces(self) -> List<Text> { @tiles().map(tile => tile.face) }
