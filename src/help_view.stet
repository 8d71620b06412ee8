// The instructions, which open from every screen.
import extra/term_ui as ui
import ./app { App }
import ./page { Page, accent, run }

const instructions: [(Str, Str)] = [
  (
    "The casebook",
    "Move over a tile, and every copy of it lights up. Whatever those translations have in common is what it means. Press Enter to link it to a meaning, or h for a hint. A link turns red, with a ?, wherever the translation doesn't bear it out.",
  ),
  (
    "The grammar",
    "The order isn't English, but it never changes. A tile with a hyphen is an ending. A plural needs one even after a number. Some languages have one for what's alive, and another for things. There's no \"a\" or \"the\".",
  ),
  (
    "The idiom",
    "One example has a phrase that means something other than its words. Mark it with i. Those exact words always mean that.",
  ),
  (
    "The desk",
    "Tab goes between the casebook and the desk. Lay tiles by their letters, and hand them in with Enter. English is built from tiles too, so \"two geese\" is two, goose, -s. Any answer that means the right thing will do, and a wrong one is carried out to the letter. Press + to send a traveler to the back of the queue, at no cost. They return with your row as you left it.",
  ),
  (
    "The English",
    "A verb may have -s just where English has it, so \"the king sells\" is king, sell, with -s or without. Like \"a\", \"some\" has no tile. In \"gold goats and some whales\", it says that only the goats are gold.",
  ),
  (
    "The Night Ferry",
    "Three boats each bring new examples and four arrivals, so the idiom may not have come yet. The third brings the past, marked by an ending straight after the verb, or by a word that opens the sentence. In English, \"hid\" is hide, -ed, and \"did not hide\" is not, hide, -ed.",
  ),
]

fn lay_out(columns: Size, has_gaps: Bool) -> Page {
  var body = Page.new(columns)
  for (topic, advice) in instructions {
    if has_gaps and body.height() > 0 { body.blank() }
    body.paragraph([run("{topic}. ", accent), run(advice)])
  }

  body
}

pub fn show(edit state: App, columns: Size, rows: Size) {
  // The last row is for the keys.
  body = page.with_gaps_if_they_fit(rows - 1, has_gaps => lay_out(columns, has_gaps))
  body.show_to_read("help", [("Enter", "back")])
  if ui.is_pressed(:enter) or ui.is_pressed(:escape) { state.is_reading_help = false }
}
