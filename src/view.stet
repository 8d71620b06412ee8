// What every screen has, and which screen is shown.
import extra/term_ui as ui
import extra/tui { Style }
import ./app { App }
import ./casebook_view
import ./page { run }

const banner = Style { color: :numbered(24), background: :numbered(231), reverse: true }

// This runs again after every key, so change the state only inside a handler, such as
// `if ui.is_pressed(…)`.
pub fn show(edit state: App) {
  header(state)
  ui.with_size((columns, rows) => casebook_view.show(edit state, columns, rows))
  if ui.is_pressed(:char('q')) { ui.quit() }
}

fn header(state: App) {
  ui.canvas(height: :fixed(1), (edit frame) => {
    frame.put(0, 0, " ".repeat(frame.columns), banner)
    frame.put_row(1, 0, [
      run("CUSTOMS", Style { ..banner, bold: true }),
      run(" · {state.puzzle.posting.title} · {state.puzzle.language.name()}", banner),
    ])
  })
}
