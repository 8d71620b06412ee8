// The screen of translated examples.
import extra/term_ui as ui
import extra/tui { Style }
import ./app { App }
import ./casebook { Cursor }
import ./notebook
import ./page { Block, Page, faint, run, strong }
import ./tiles_view
import ./words { Word }

const clash_style = Style { color: :red, bold: true }
const idiom_style = Style { color: :magenta, bold: true }
const likely_style = Style { bold: true, underline: true }

pub fn show(edit state: App, columns: Size, rows: Size) {
  var footer = Page.new(columns)
  if state.screen is :linking {
    list_meanings(state, edit footer)
  } else {
    describe_chosen_tile(state, edit footer)
    footer.keys([
      ("←↑↓→", "move"),
      ("Enter", "link"),
      ("Bksp", "unlink"),
      ("i", "idiom"),
      ("h", "hint"),
      ("Tab", "desk"),
    ])
  }

  room = rows - footer.height()
  body = page.with_gaps_if_they_fit(room, has_gaps => examples_page(state, columns, has_gaps))
  body.show_around_focus()
  footer.show()
  if state.screen is :linking { linking_keys(edit state) } else { browsing_keys(edit state) }
}

fn linking_keys(edit state: App) {
  if tiles_view.pressed_choice(state.puzzle.meanings_by(state.boat())) is some(meaning) {
    state.link_chosen_tile(meaning)
  }

  if ui.is_pressed(:escape) or ui.is_pressed(:enter) { state.screen = :casebook }
}

fn browsing_keys(edit state: App) {
  if ui.is_pressed(:enter) or ui.is_pressed(:char(' ')) { state.screen = :linking }
  if tiles_view.is_backspace_pressed() or ui.is_pressed(:delete) {
    state.notes.unlink(state.chosen_tile())
  }

  if ui.is_pressed(:char('i')) { state.notes.toggle_suspect(state.cursor.example) }
  if ui.is_pressed(:char('h')) { state.notes.take_hint(state.chosen_tile()) }
  if ui.is_pressed(:left) { state.move_cursor(:left) }
  if ui.is_pressed(:right) { state.move_cursor(:right) }
  if ui.is_pressed(:up) { state.move_cursor(:up) }
  if ui.is_pressed(:down) { state.move_cursor(:down) }
}

fn examples_page(state: App, columns: Size, has_gaps: Bool) -> Page {
  var body = Page.new(columns)
  boat = state.boat()
  news = Cursor.at_start_of(state.puzzle.posting, boat)
  for example, meaning in state.puzzle.examples_by(boat) {
    if has_gaps { body.blank() }
    if boat is not :first and example == news.example {
      if state.cursor == news { body.pin_next_row() }
      body.divider([run("The {boat.name} boat is in.", page.accent)])
    }

    // The question spells the tile out, so the translation comes first if there's no room for both.
    if state.screen is :linking and example == state.cursor.example { body.pin_next_row() }
    mark = run(if state.notes.suspect == example { "  ★ idiom" } else { "" }, idiom_style)
    body.paragraph([run("{example + 1}  ", faint), run(meaning.english(), strong), mark])
    var blocks = List<Block>()
    for tile in 0..casebook.tiles_of(state.puzzle, example).size {
      blocks.push(tile_block(state, Cursor { example, tile }))
    }

    body.flow(blocks)
  }

  body
}

fn tile_block(state: App, place: Cursor) -> Block {
  word = place.word(state.puzzle)
  spelled = state.puzzle.language.spell(word)
  face = if place == state.cursor {
    run("[{spelled}]", page.chosen_tile)
  } else {
    run(" {spelled} ", if word == state.chosen_tile() { page.twin_tile } else { page.foreign_tile })
  }

  note = if clash(state, place) is some(meaning) {
    is_excused = state.notes.suspect == place.example
    run(" {meaning.label()}?", if is_excused { idiom_style } else { clash_style })
  } else {
    tiles_view.note(state.notes, word)
  }

  Block { rows: [[face], [note]], has_focus: place == state.cursor }
}

// Returns the meaning that this tile is linked to, if the example's translation doesn't have it.
fn clash(state: App, place: Cursor) -> Word? {
  meaning = try state.notes.links.get(place.word(state.puzzle))
  if notebook.is_in_translation(state.puzzle, place.example, meaning) { none } else { meaning }
}

// The meanings that are in the chosen example's translation, and still free, stand out.
fn list_meanings(state: App, edit footer: Page) {
  var blocks = List<Block>()
  for position, meaning in state.puzzle.meanings_by(state.boat()) {
    is_likely = notebook.is_in_translation(state.puzzle, state.cursor.example, meaning)
    style = if state.notes.is_taken(meaning) {
      faint
    } else if is_likely {
      likely_style
    } else {
      page.plain
    }

    blocks.push(Block {
      rows: [[run(tiles_view.letter(position), page.accent), run(" {meaning.label()} ", style)]],
    })
  }

  footer.divider([
    run("What does "),
    run(state.puzzle.language.spell(state.chosen_tile()), page.accent),
    run(" mean? "),
    run("Press its letter, or Esc.", faint),
  ])
  footer.flow(blocks, indent: 1)
}

fn describe_chosen_tile(state: App, edit footer: Page) {
  word = state.chosen_tile()
  var numbers = List<Text>()
  for example in 0..state.puzzle.examples_by(state.boat()).size {
    if casebook.tiles_of(state.puzzle, example).has(word) { numbers.push("{example + 1}") }
  }

  footer.divider([
    run(state.puzzle.language.spell(word), page.accent),
    run(" is in {if numbers.size == 1 { "example" } else { "examples" }} {numbers.join(", ")}."),
    run(
      if clash(state, state.cursor) is some(meaning) {
        " But this translation has no \"{meaning.label()}\"."
      } else {
        ""
      },
      clash_style,
    ),
  ])
}
