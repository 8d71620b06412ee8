// The screen of translated examples.
import extra/term_ui as ui
import ./app { App }
import ./casebook { Cursor }
import ./page { Block, Page, faint, run, strong }

pub fn show(edit state: App, columns: Size, rows: Size) {
  var footer = Page.new(columns)
  describe_chosen_tile(state, edit footer)
  footer.keys([("←↑↓→", "move"), ("q", "quit")])

  roomy = examples_page(state, columns, has_gaps: true)
  body = if roomy.height() + footer.height() <= rows {
    roomy
  } else {
    examples_page(state, columns, has_gaps: false)
  }

  body.show_around_focus()
  footer.show()

  if ui.is_pressed(:left) { state.move_cursor(:left) }
  if ui.is_pressed(:right) { state.move_cursor(:right) }
  if ui.is_pressed(:up) { state.move_cursor(:up) }
  if ui.is_pressed(:down) { state.move_cursor(:down) }
}

fn examples_page(state: App, columns: Size, has_gaps: Bool) -> Page {
  var body = Page.new(columns)
  for example, meaning in state.puzzle.examples {
    if has_gaps { body.blank() }
    body.paragraph([run("{example + 1}  ", faint), run(meaning.english(), strong)])
    var blocks = List<Block>()
    for tile in 0..casebook.tiles_of(state.puzzle, example).size {
      blocks.push(tile_block(state, Cursor { example, tile }))
    }

    body.flow(blocks)
  }

  body
}

fn tile_block(state: App, place: Cursor) -> Block {
  word = place.word(state.puzzle)
  spelled = state.puzzle.language.spell(word)
  face = if place == state.cursor {
    run("[{spelled}]", page.chosen_tile)
  } else {
    run(" {spelled} ", if word == state.chosen_tile() { page.twin_tile } else { page.foreign_tile })
  }

  Block { rows: [[face]], has_focus: place == state.cursor }
}

fn describe_chosen_tile(state: App, edit footer: Page) {
  word = state.chosen_tile()
  var numbers = List<Text>()
  for example in 0..state.puzzle.examples.size {
    if casebook.tiles_of(state.puzzle, example).has(word) { numbers.push("{example + 1}") }
  }

  footer.paragraph([
    run(state.puzzle.language.spell(word), page.accent),
    run(" is in {if numbers.size == 1 { "example" } else { "examples" }} {numbers.join(", ")}."),
  ])
}
