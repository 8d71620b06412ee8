// What every screen has, and which screen is shown.
import extra/term_ui as ui
import extra/tui { Run, Style }
import ./app { App }
import ./casebook_view
import ./desk { Stamp }
import ./desk_view
import ./help_view
import ./page { run }
import ./report_view
import ./title_view
import ./veil
import ./verdict_view

const banner = Style { color: :numbered(24), background: :numbered(231), reverse: true }

// On a smaller screen the keys still work, but something that's needed may be cut off.
const min_columns = 40
const min_rows = 12

// This runs again after every key, so change the state only inside a handler, such as
// `if ui.is_pressed(…)`.
pub fn show(edit state: App) {
  ui.with_size((columns, rows) => {
    if columns < min_columns or rows < min_rows {
      ui.label("Too small: needs {min_columns} by {min_rows}", style: banner)
    } else {
      header(state)
    }

    show_screen(edit state, columns, max(rows - 1, 0))
  })

  if ui.is_pressed(:char('?')) { state.is_reading_help = not state.is_reading_help }
  if ui.is_pressed(:char('q')) {
    if state.is_on_shift() { state.is_confirming_quit = true } else { ui.quit() }
  }

  if state.is_confirming_quit { confirm_quit(edit state) }
}

fn show_screen(edit state: App, columns: Size, rows: Size) {
  if state.is_reading_help { return help_view.show(edit state, columns, rows) }
  match state.screen {
    :title => title_view.show(edit state, columns, rows)
    :casebook | :linking => casebook_view.show(edit state, columns, rows)
    :desk => show_desk(edit state, columns, rows)
  }

  if ui.is_pressed(:tab) { state.switch_screen() }
}

fn confirm_quit(edit state: App) {
  ui.dialog("quit", "Leave your post?", () => {
    ui.text("This shift won't be saved.")
    if ui.is_pressed(:char('q'), help: "quit") or ui.is_pressed(:char('y')) { ui.quit() }
    if ui.is_pressed(:escape, help: "stay") or ui.is_pressed(:char('n')) {
      state.is_confirming_quit = false
    }

    ui.key_help()
  })
}

fn show_desk(edit state: App, columns: Size, rows: Size) {
  current = state.desk.arrival(state.puzzle) else return report_view.show(edit state, columns)
  match copy state.desk.phase {
    :building | :paused => desk_view.show(edit state, current, columns, rows)
    :judged(verdict) => verdict_view.show(
      edit state,
      current,
      veil.veiled(state.puzzle, state.boat(), verdict),
      columns,
    )
    :shown_answer => verdict_view.show_answer(edit state, current, columns)
  }
}

table stamp_mark(stamp: Stamp) -> Str {
  :first_try => "●"
  :corrected => "◐"
  :given_up  => "✗"
}

// Leaves out whole parts, the least needed first, until the rest fits.
fn header(state: App) {
  ui.canvas(height: :fixed(1), (edit frame) => {
    var names: List<List<Run>> = [
      [run("CUSTOMS", Style { ..banner, bold: true }), run(" · ", banner)],
      [run("{state.puzzle.posting.title} · ", banner)],
      [run(state.puzzle.language.name(), banner)],
    ]

    remaining = state.puzzle.arrivals.size - state.desk.stamps.size
    queue = state.desk.stamps.map(stamp => stamp_mark(stamp)).join("") + "○".repeat(remaining)
    var corner = " {queue}  ? help  q quit "
    room = frame.columns - 1 - corner.char_count()
    while names.size > 1 and names.sum(name => tui.row_width(name)) > room { _ = names.remove(0) }
    if tui.row_width(names[0]) > room { corner = " {queue}  ? help " }

    frame.put(0, 0, " ".repeat(frame.columns), banner)
    frame.put_row(1, 0, names.join([]))
    frame.put(frame.columns - corner.char_count(), 0, corner, banner)
  })
}
