// The opening screen, where a posting is chosen, and the instructions.
import extra/term_ui as ui
import ./app { App }
import ./page { Block, Page, accent, faint, run }
import ./pictures
import ./posting { Posting }
import ./statement { Phrase, Statement }

const briefing = "You are a customs officer, and today's travelers speak a language that nobody has heard before. Work it out from a few translated declarations, and then translate for the queue. One phrase is an idiom. Nobody is really importing three moons. Probably."

table pitch(level: Posting) -> Str {
  :footbridge => "word order, numbers and a plural"
  :harbor     => "adds colors and a second plural"
  :terminal   => "adds denials and more words"
  :ferry      => "adds the past, a boat at a time"
}

const key_help: [(Str, Str)] = [
  ("↑↓", "choose"),
  ("Enter", "start"),
  ("?", "how to play"),
  ("q", "quit"),
]

pub fn show(edit state: App, columns: Size, rows: Size) {
  var body = Page.new(columns), footer = Page.new(columns)
  moons = Phrase { noun: :moon, amount: :exactly(:three), color: :gold }
  body.blank()
  body.text("NOTHING TO DECLARE BUT IDIOMS", accent, indent: 4)
  body.blank()
  body.flow(pictures.scene(Statement { who: Phrase { noun: :baker }, verb: :bring, goods: moons }))
  body.blank()
  body.text(briefing, indent: 4)
  body.blank()
  body.text("Choose your posting", faint, indent: 4)
  for level in Posting.all {
    is_chosen = level == state.puzzle.posting
    name = "{if is_chosen { "▸" } else { " " }} {level.title.pad_end(19)}"
    body.flow([
      Block {
        rows: [[run(name, if is_chosen { accent } else { page.plain })]],
        has_focus: is_chosen,
      },
      Block { rows: [[run(pitch(level), faint)]] },
    ])
  }

  footer.keys(key_help)
  if body.height() + footer.height() > rows {
    footer = Page.new(columns)
    footer.keys(key_help + [("PgUp PgDn", "scroll")])
  }

  show_scrolling(edit state, body, max(rows - footer.height(), 0))
  footer.show()

  if ui.is_pressed(:up) { state.choose_posting(state.puzzle.posting.easier()) }
  if ui.is_pressed(:down) { state.choose_posting(state.puzzle.posting.harder()) }
  if ui.is_pressed(:enter) or ui.is_pressed(:char(' ')) { state.screen = :casebook }
}

// The chosen posting stays in sight until the player scrolls away from it.
fn show_scrolling(edit state: App, body: Page, room: Size) {
  top = body.top_near(state.title_top else body.top_around_focus(room), room)
  body.show_from(top)
  if ui.is_pressed(:page_up) { state.title_top = body.top_near(top - room, room) }
  if ui.is_pressed(:page_down) { state.title_top = body.top_near(top + room, room) }
}

const instructions: [(Str, Str)] = [
  (
    "The casebook",
    "Move over a tile, and every copy of it lights up. Whatever those translations have in common is what it means. Press Enter to link it to a meaning, or h for a hint. A link turns red, with a ?, wherever the translation doesn't bear it out.",
  ),
  (
    "The grammar",
    "The order isn't English, but it never changes. A tile with a hyphen is an ending. A plural needs one even after a number. Some languages have one for what's alive, and another for things. There's no \"a\" or \"the\".",
  ),
  (
    "The idiom",
    "One example has a phrase that means something other than its words. Mark it with i. Those exact words always mean that.",
  ),
  (
    "The desk",
    "Tab goes between the casebook and the desk. Lay tiles by their letters, and hand them in with Enter. English is built from tiles too, so \"two geese\" is two, goose, -s. Any answer that means the right thing will do, and a wrong one is carried out to the letter. Press + to send a traveler to the back of the queue, at no cost. They return with your row as you left it.",
  ),
  (
    "The English",
    "A verb may have -s just where English has it, so \"the king sells\" is king, sell, with -s or without. Like \"a\", \"some\" has no tile. In \"gold goats and some whales\", it says that only the goats are gold.",
  ),
  (
    "The Night Ferry",
    "Three boats each bring new examples and four arrivals, so the idiom may not have come yet. The third brings the past, marked by an ending straight after the verb, or by a word that opens the sentence. In English, \"hid\" is hide, -ed, and \"did not hide\" is not, hide, -ed.",
  ),
]

fn help_page(columns: Size, has_gaps: Bool) -> Page {
  var body = Page.new(columns)
  for (topic, advice) in instructions {
    if has_gaps and body.height() > 0 { body.blank() }
    body.paragraph([run("{topic}. ", accent), run(advice)])
  }

  body
}

pub fn show_help(edit state: App, columns: Size, rows: Size) {
  // The last row is for the keys.
  roomy = help_page(columns, has_gaps: true)
  body = if roomy.height() < rows { roomy } else { help_page(columns, has_gaps: false) }
  body.show_to_read("help", [("Enter", "back")])
  if ui.is_pressed(:enter) or ui.is_pressed(:escape) { state.is_reading_help = false }
}
