// The opening screen, where a posting is chosen.
import extra/term_ui as ui
import ./app { App }
import ./page { Block, Page, accent, faint, run }
import ./pictures
import ./posting { Posting }
import ./statement { Phrase, Statement }

const briefing = "You are a customs officer, and today's travelers speak a language that nobody has heard before. Work it out from a few translated declarations, and then translate for the queue. One phrase is an idiom. Nobody is really importing three moons. Probably."

table pitch(level: Posting) -> Str {
  :footbridge => "word order, numbers and a plural"
  :harbor     => "adds colors and a second plural"
  :terminal   => "adds denials and more words"
  :ferry      => "adds the past, a boat at a time"
}

const key_help: [(Str, Str)] = [
  ("↑↓", "choose"),
  ("Enter", "start"),
  ("?", "how to play"),
  ("q", "quit"),
]

pub fn show(edit state: App, columns: Size, rows: Size) {
  var body = Page.new(columns), footer = Page.new(columns)
  moons = Phrase { noun: :moon, amount: :exactly(:three), color: :gold }
  body.blank()
  body.text("NOTHING TO DECLARE BUT IDIOMS", accent, indent: 4)
  body.blank()
  body.flow(pictures.scene(Statement { who: Phrase { noun: :baker }, verb: :bring, goods: moons }))
  body.blank()
  body.text(briefing, indent: 4)
  body.blank()
  body.text("Choose your posting", faint, indent: 4)
  for level in Posting.all {
    is_chosen = level == state.puzzle.posting
    name = "{if is_chosen { "▸" } else { " " }} {level.title.pad_end(19)}"
    body.flow([
      Block {
        rows: [[run(name, if is_chosen { accent } else { page.plain })]],
        has_focus: is_chosen,
      },
      Block { rows: [[run(pitch(level), faint)]] },
    ])
  }

  footer.keys(key_help)
  if body.height() + footer.height() > rows {
    footer = Page.new(columns)
    footer.keys(key_help + [("PgUp PgDn", "scroll")])
  }

  show_scrolling(edit state, body, max(rows - footer.height(), 0))
  footer.show()

  if ui.is_pressed(:up) { state.choose_posting(state.puzzle.posting.easier()) }
  if ui.is_pressed(:down) { state.choose_posting(state.puzzle.posting.harder()) }
  if ui.is_pressed(:enter) or ui.is_pressed(:char(' ')) { state.screen = :casebook }
}

// The chosen posting stays in sight until the player scrolls away from it.
fn show_scrolling(edit state: App, body: Page, room: Size) {
  top = body.top_near(state.title_top else body.top_around_focus(room), room)
  body.show_from(top)
  if ui.is_pressed(:page_up) { state.title_top = body.top_near(top - room, room) }
  if ui.is_pressed(:page_down) { state.title_top = body.top_near(top + room, room) }
}
