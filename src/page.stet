// Lays out text and tiles as rows of a given width, and puts those rows on the screen.
import extra/term_ui as ui
import extra/tui { Color, Frame, Run, Style }

pub const plain = Style {}
pub const strong = Style { bold: true }
pub const faint = Style { dim: true }
pub const accent = Style { color: :cyan, bold: true }

// A tile is drawn in reverse, so that it's still a tile on a terminal with no colors.
pub fn tile_style(face: Color) -> Style {
  Style { color: face, background: :numbered(16), reverse: true }
}

pub const foreign_tile = tile_style(:numbered(223))
pub const english_tile = tile_style(:numbered(253))
pub const twin_tile = Style { ..tile_style(:numbered(152)), underline: true }
pub const chosen_tile = Style { ..tile_style(:numbered(51)), bold: true }

pub fn run(text: Str, style: Style = plain) -> Run { Run { text, style } }

// A few rows that stay together, such as a tile and the note under it.
pub data Block { rows: List<List<Run>>, has_focus: Bool = false }

fn Block.width(self) -> Size { @rows.map(row => tui.row_width(row)).max() else 0 }

// Puts the key that picks this block to its left.
pub fn Block.with_key(take self, key: Str) -> Block {
  for at, edit row in @rows {
    row.insert(0, run(if at == 0 { key } else { " " }, accent))
  }

  self
}

// `focus` is the row that has to stay in sight, unless that would scroll `pinned` off the top.
pub type Page { width: Size, rows: List<List<Run>> = [], focus: Size = 0, pinned: Size? = none }

pub fn Page.new(width: Size) -> Page { Page { width } }
pub fn Page.height(self) -> Size { @rows.size }
pub fn Page.blank(edit self) { @rows.push([]) }
pub fn Page.pin_next_row(edit self) { @pinned = @rows.size }
pub fn Page.append(edit self, take below: Page) { @rows.append(below.rows) }

// Lays a page out with its blank lines, unless they'd make it taller than `room`.
pub fn with_gaps_if_they_fit(room: Int, lay_out: fn(Bool) -> Page) -> Page {
  roomy = lay_out(true)
  if roomy.height() <= room { roomy } else { lay_out(false) }
}

pub fn Page.paragraph(edit self, runs: [Run], indent: Size = 1) {
  for row in tui.wrap(runs, max(@width - indent - 1, 1)) {
    @rows.push([run(" ".repeat(indent))] + row)
  }
}

pub fn Page.text(edit self, text: Str, style: Style = plain, indent: Size = 1) {
  @paragraph([run(text, style)], indent)
}

// Sets a short text in a line across the page, to part it from what's above.
pub fn Page.divider(edit self, runs: [Run]) {
  spare = @width - tui.row_width(runs) - 4
  if spare < 0 { return @paragraph(runs) }
  @rows.push([run("─ ", faint)] + runs + [run(" {"─".repeat(spare + 1)}", faint)])
}

// Puts blocks in columns of one width.
pub fn Page.grid(edit self, take blocks: List<Block>) {
  widest = blocks.map(block => block.width()).max() else return
  for edit block in blocks {
    for edit row in block.rows { row.push(run(" ".repeat(widest - tui.row_width(row)))) }
  }

  @flow(blocks, indent: 1)
}

// Puts blocks side by side, and starts a new line of them when one doesn't fit. The last column is
// left free for a scrollbar.
pub fn Page.flow(edit self, blocks: [Block], indent: Size = 4) {
  var top = @rows.size, column = indent
  for block in blocks {
    if column > indent and column + block.width() >= @width { (top, column) = (@rows.size, indent) }
    if block.has_focus { @focus = top }
    for offset, runs in block.rows {
      if top + offset == @rows.size { @blank() }
      edit row = @rows[top + offset]
      row.push(run(" ".repeat(column - tui.row_width(row))))
      row.extend(runs)
    }

    column += block.width() + 1
  }
}

// Takes as many rows as the page has.
pub fn Page.show(self) {
  ui.canvas(height: :fixed(@rows.size), (edit frame) => {
    for at, row in @rows { frame.put_row(0, at, row) }
  })
}

// Returns the nearest row to `wanted` that the page can be scrolled to, if `room` rows are shown.
pub fn Page.top_near(self, wanted: Int, room: Size) -> Size {
  wanted.clamp(0, max(@rows.size - room, 0))
}

pub fn Page.top_around_focus(self, room: Size) -> Size {
  centered = @top_near(@focus - room / 2, room)
  min(centered, @pinned else centered)
}

// Takes the rows that are left, and keeps the focus near their middle if the page is taller.
pub fn Page.show_around_focus(self) {
  ui.canvas((edit frame) => @draw_from(@top_around_focus(frame.rows), edit frame))
}

// Takes the rows that are left, and starts at this one.
pub fn Page.show_from(self, first: Size) {
  ui.canvas((edit frame) => @draw_from(first, edit frame))
}

fn Page.draw_from(self, first: Size, edit frame: Frame) {
  for at, row in @rows[first..] { frame.put_row(0, at, row) }
  if first > 0 { frame.put(frame.columns - 1, 0, "▲", accent) }
  if first + frame.rows < @rows.size { frame.put(frame.columns - 1, frame.rows - 1, "▼", accent) }
}

// Shows a page that has no cursor, so the arrows scroll it, above a line of help. A page with a new
// name starts at its top.
pub fn Page.show_to_read(self, name: Str, keys: [(Str, Str)]) {
  ui.scroll(name, () => @show())
  @show_keys(keys)
}

// Shows a page that the arrows scroll, above a line of help. Whenever `draft` changes, the tile at
// the focus comes back into sight, with its note.
pub fn Page.show_to_edit(self, name: Str, draft: Str, keys: [(Str, Str)]) {
  ui.scroll_list(name, @rows.size, item: at => {
    ui.canvas(height: :fixed(1), (edit frame) => frame.put_row(0, 0, @rows[at]))
  })

  @show_keys(keys)

  if ui.has_changed("{name} draft", draft) {
    (first, end) = ui.visible_items(name)
    if @focus < first {
      ui.scroll_by(name, @focus - first)
    } else if @focus + 2 > end {
      ui.scroll_by(name, @focus + 2 - end)
    }
  }
}

fn Page.show_keys(self, keys: [(Str, Str)]) {
  var footer = Page.new(@width)
  footer.keys(keys)
  footer.show()
}

// Adds a line of help, from pairs of a key and what it does.
pub fn Page.keys(edit self, keys: [(Str, Str)]) {
  blocks =
    keys.map(((key, action)) => Block { rows: [[run(key, accent), run(" {action} ", faint)]] })
  @flow(blocks, indent: 1)
}

test "blocks that don't fit go on a new line, and keep their rows together" {
  var sheet = Page.new(12)
  sheet.flow(
    ["one", "three", "five"].map(word => Block { rows: [[run(word)], [run("^")]] }),
    indent: 1,
  )
  expect sheet.rows.map(row => row.map(piece => piece.text).join(""))
    == [" one three", " ^   ^", " five", " ^"]
}

test "a grid lines its blocks up, under a divider that spans the page" {
  var sheet = Page.new(14)
  sheet.divider([run("Tiles")])
  sheet.grid(["one", "three", "five", "x"].map(word => Block { rows: [[run(word)]] }))
  expect sheet.rows.map(row => row.map(piece => piece.text).join(""))
    == ["─ Tiles ──────", " one   three", " five  x    "]
}

test "a page keeps its blank lines just when there's room for them" {
  (room, height) = each((3, 3), (2, 2), (-1, 2))
  sheet = with_gaps_if_they_fit(room, has_gaps => {
    var draft = Page.new(12)
    draft.text("one")
    if has_gaps { draft.blank() }
    draft.text("two")
    draft
  })

  expect sheet.height() == height
}
