// The screen where an answer is put together.
import extra/term_ui as ui
import ./app { App }
import ./arrivals { Arrival }
import ./desk
import ./page { Block, Page, faint, run, strong }
import ./tiles_view
import ./words { Word }

pub fn show(edit state: App, current: Arrival, columns: Size) {
  tray = desk.tray(state.puzzle, current)
  var body = Page.new(columns), footer = Page.new(columns)
  body.blank()
  present_arrival(state, current, edit body)
  body.blank()
  body.text("Your translation", faint)
  body.flow(answer_blocks(state, current))
  if state.desk.stamps.size + 1 == state.puzzle.arrivals.size and state.notes.suspect is none {
    body.text(
      "This is the last arrival, and you have yet to mark the idiom in the casebook.",
      faint,
    )
  }

  footer.divider([run("Press a letter to lay its tile", faint)])
  var blocks = List<Block>()
  for position, tile in tray {
    blocks.push(answer_tile(state, current, tile).with_key(tiles_view.letter(position)))
  }

  footer.grid(blocks)
  footer.blank()
  footer.keys([
    ("←→", "move"),
    ("< >", "slide"),
    ("Bksp", "remove"),
    ("Enter", "hand in"),
    ("Tab", "casebook"),
  ])
  body.show_around_focus()
  footer.show()
  handle_keys(edit state, tray)
}

fn handle_keys(edit state: App, tray: [Word]) {
  if ui.is_pressed(:enter) { state.desk.hand_in(state.puzzle) }

  edit answer = state.desk.answer
  if tiles_view.pressed_choice(tray) is some(tile) { answer.add(tile) }
  if ui.is_pressed(:backspace) { answer.remove_before_caret() }
  if ui.is_pressed(:delete) { answer.remove_after_caret() }
  if ui.is_pressed(:left) { answer.move_left() }
  if ui.is_pressed(:right) { answer.move_right() }
  if ui.is_pressed(:char('<')) or ui.is_pressed(:char(',')) { answer.slide_left() }
  if ui.is_pressed(:char('>')) or ui.is_pressed(:char('.')) { answer.slide_right() }
}

fn present_arrival(state: App, current: Arrival, edit body: Page) {
  language = state.puzzle.language
  number = run("Arrival {state.desk.stamps.size + 1}. ", page.accent)
  match current.direction {
    :into_english => {
      body.paragraph([
        number,
        run("A traveler steps up and speaks. Put this into English for the form."),
      ])
      body.blank()
      body.flow(language.say(current.statement).map(tile => foreign_block(state, tile)))
    }
    :into_foreign => {
      body.paragraph([number, run("The traveler has to sign this. Put it into {language.name()}.")])
      body.blank()
      body.text(current.statement.english(), strong, indent: 4)
      body.blank()
    }
  }
}

fn foreign_block(state: App, tile: Word) -> Block {
  face = tiles_view.foreign(state.puzzle.language, tile)
  Block { rows: [[face], [tiles_view.note(state.notes, tile)]] }
}

fn answer_tile(state: App, current: Arrival, tile: Word) -> Block {
  match current.direction {
    :into_english => Block { rows: [[tiles_view.english(tile)], []] }
    :into_foreign => foreign_block(state, tile)
  }
}

fn answer_blocks(state: App, current: Arrival) -> List<Block> {
  var blocks = state.desk.answer.tiles.map(tile => answer_tile(state, current, tile))
  blocks.insert(state.desk.answer.caret, Block {
    rows: [[run("┃", page.accent)], []],
    has_focus: true,
  })

  blocks
}
