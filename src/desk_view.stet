// The screen where an answer is put together.
import extra/term_ui as ui
import ./app { App }
import ./arrivals { Arrival }
import ./desk { Desk }
import ./page { Block, Page, faint, run, strong }
import ./rack { Rack }
import ./tiles_view
import ./words { Word }

// A tight desk has no blank lines, a shorter brief, and a tray that isn't lined up.
type Spacing = roomy | tight

fn offered_keys(counter: Desk) -> List<(Str, Str)> {
  var keys: List<(Str, Str)> = [
    ("←→", "move"),
    ("< >", "slide"),
    ("Bksp", "remove"),
    if counter.phase is :paused { ("Space", "go on") } else { ("Enter", "hand in") },
    ("Tab", "casebook"),
  ]

  if counter.can_send_back() { keys.push(("+", "later")) }
  keys
}

// Takes the first spacing that fits, and scrolls if neither does.
pub fn show(edit state: App, current: Arrival, columns: Size, rows: Size) {
  var (body, footer) = lay_out(state, current, columns, :roomy)
  key_help = offered_keys(state.desk)
  var keys = Page.new(columns)
  keys.keys(key_help)
  if body.height() + footer.height() + keys.height() > rows {
    (body, footer) = lay_out(state, current, columns, :tight)
  }

  if body.height() + footer.height() + keys.height() <= rows {
    body.show_around_focus()
    footer.show()
    keys.show()
  } else {
    body.append(footer)
    answer = state.desk.answer()
    name = "desk {state.desk.position()}"  // With a new name, each traveler starts at the top.
    body.show_to_edit(name, "{answer.tiles} {answer.caret}", [("↑↓", "scroll")] + key_help)
  }

  handle_keys(edit state, state.puzzle.tray_by(state.boat(), current.direction))
}

// Returns the arrival with the answer so far, and the tray.
fn lay_out(state: App, current: Arrival, columns: Size, spacing: Spacing) -> (Page, Page) {
  var body = Page.new(columns), footer = Page.new(columns)
  present_arrival(state, current, spacing, edit body)
  body.text("Your translation", faint)
  body.flow(answer_blocks(state, current), indent(spacing))
  if state.desk.stamps.size + 1 == state.puzzle.arrivals.size and state.notes.suspect is none {
    body.text(
      "This is the last arrival, and you have yet to mark the idiom in the casebook.",
      faint,
    )
  }

  footer.divider([run("Press a letter to lay its tile", faint)])
  var blocks = List<Block>()
  for position, tile in state.puzzle.tray_by(state.boat(), current.direction) {
    var block = answer_tile(state, current, tile)
    if spacing is :tight { block.rows.retain(row => not row.is_empty()) }
    blocks.push(block.with_key(tiles_view.letter(position)))
  }

  if spacing is :roomy { footer.grid(blocks) } else { footer.flow(blocks, indent: 1) }
  gap(spacing, edit footer)
  (body, footer)
}

fn indent(spacing: Spacing) -> Size {
  if spacing is :roomy { 4 } else { 1 }
}

fn gap(spacing: Spacing, edit sheet: Page) {
  if spacing is :roomy { sheet.blank() }
}

fn handle_keys(edit state: App, tray: [Word]) {
  if ui.is_pressed(:enter) { state.desk.hand_in(state.puzzle) }
  if ui.is_pressed(:char('+')) { state.desk.send_back() }
  if edit_row(edit state.desk.answer(), tray) or ui.is_pressed(:char(' ')) { state.desk.go_on() }
}

// Returns whether one of the row's keys was pressed, even if it had nothing to change.
fn edit_row(edit answer: Rack, tray: [Word]) -> Bool {
  if tiles_view.pressed_choice(tray) is some(tile) {
    answer.add(tile)
  } else if tiles_view.is_backspace_pressed() {
    answer.remove_before_caret()
  } else if ui.is_pressed(:delete) {
    answer.remove_after_caret()
  } else if ui.is_pressed(:left) {
    answer.move_left()
  } else if ui.is_pressed(:right) {
    answer.move_right()
  } else if ui.is_pressed(:char('<')) or ui.is_pressed(:char(',')) {
    answer.slide_left()
  } else if ui.is_pressed(:char('>')) or ui.is_pressed(:char('.')) {
    answer.slide_right()
  } else {
    return false
  }

  true
}

fn present_arrival(state: App, current: Arrival, spacing: Spacing, edit body: Page) {
  language = state.puzzle.language
  task = match (current.direction, spacing) {
    (:into_english, :roomy) => "A traveler steps up and speaks. Put this into English for the form."
    (:into_english, :tight) => "Put this into English."
    (:into_foreign, :roomy) => "The traveler has to sign this. Put it into {language.name()}."
    (:into_foreign, :tight) => "Put this into {language.name()}."
  }

  gap(spacing, edit body)
  body.paragraph([run("Arrival {state.desk.position() + 1}. ", page.accent), run(task)])
  gap(spacing, edit body)
  match current.direction {
    :into_english => body.flow(
      language.say(current.statement).map(tile => foreign_block(state, tile)),
      indent(spacing),
    )
    :into_foreign => {
      body.text(current.statement.english(), strong, indent(spacing))
      gap(spacing, edit body)
    }
  }

  gap(spacing, edit body)
}

fn foreign_block(state: App, tile: Word) -> Block {
  face = tiles_view.foreign(state.puzzle.language, tile)
  Block { rows: [[face], [tiles_view.note(state.notes, tile)]] }
}

fn answer_tile(state: App, current: Arrival, tile: Word) -> Block {
  match current.direction {
    :into_english => Block { rows: [[tiles_view.english(tile)], []] }
    :into_foreign => foreign_block(state, tile)
  }
}

fn answer_blocks(state: App, current: Arrival) -> List<Block> {
  var blocks = state.desk.answer().tiles.map(tile => answer_tile(state, current, tile))
  blocks.insert(state.desk.answer().caret, Block {
    rows: [[run("┃", page.accent)], []],
    has_focus: true,
  })

  blocks
}
