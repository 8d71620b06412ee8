// The screens that follow an answer.
import extra/term_ui as ui
import extra/tui { Style }
import ./app { App }
import ./arrivals { Arrival }
import ./back_translation
import ./judge { Verdict }
import ./language { Language }
import ./mixup
import ./page { Block, Page, faint, run, strong }
import ./pictures
import ./stories
import ./tiles_view

const approved = Style { color: :green, bold: true, reverse: true }
const refused = Style { color: :red, bold: true, reverse: true }
const story_style = Style { color: :yellow }

pub fn show(edit state: App, current: Arrival, verdict: Verdict, columns: Size) {
  var body = Page.new(columns)
  body.blank()
  stamp = if verdict.is_right { run(" CLEARED ", approved) } else { run(" MIX-UP ", refused) }
  body.paragraph([stamp, run("  You were given: ", faint), run(source_text(state, current))])
  body.blank()
  present_answer(state.puzzle.language, current, verdict, edit body)
  for what in mixup.find(state.puzzle.language, current, verdict) {
    body.blank()
    body.text(stories.tell(what, state.puzzle.language.idiom), story_style)
  }

  if verdict.is_right {
    body.show_to_read("verdict", [("Enter", "next"), ("Tab", "casebook")])
  } else {
    body.show_to_read("verdict", [
      ("Enter", "try again"),
      ("s", "show the answer"),
      ("Tab", "casebook"),
    ])
  }

  if ui.is_pressed(:char('s')) { state.desk.give_up() }
  if ui.is_pressed(:enter) { state.leave_verdict() }
}

pub fn show_answer(edit state: App, current: Arrival, columns: Size) {
  language = state.puzzle.language
  var body = Page.new(columns)
  body.blank()
  body.text("The chief inspector sighs, and does it for you.", page.accent)
  body.paragraph([run("You were given: ", faint), run(source_text(state, current))])
  body.blank()
  model = judge.judge(language, current, judge.model_answer(language, current))
  present_answer(language, current, model, edit body)
  body.show_to_read("answer", [("Enter", "next"), ("Tab", "casebook")])
  if ui.is_pressed(:enter) { state.leave_verdict() }
}

fn source_text(state: App, current: Arrival) -> Text {
  language = state.puzzle.language
  match current.direction {
    :into_english => language.spell_all(language.say(current.statement))
    :into_foreign => current.statement.english()
  }
}

// Adds the tiles that were handed in, their translation and a picture of what they say.
fn present_answer(language: Language, current: Arrival, verdict: Verdict, edit body: Page) {
  body.flow(glossed_tiles(language, current, verdict))
  body.blank()
  whole = back_translation.text(language, current, verdict)
  body.paragraph([run("Translated back: ", faint), run(whole, strong)])
  body.blank()
  body.flow(
    if verdict.reading is :sentence(heard) { pictures.scene(heard) } else { pictures.bafflement() }
  )
}

// The notes under these tiles are the truth, and not the player's links.
fn glossed_tiles(language: Language, current: Arrival, verdict: Verdict) -> List<Block> {
  var blocks = List<Block>()
  for position, tile in verdict.tiles {
    face = match current.direction {
      :into_english => tiles_view.english(tile)
      :into_foreign => tiles_view.foreign(language, tile)
    }

    blocks.push(Block { rows: [[face], [run(" {verdict.glosses[position]}")]] })
  }

  blocks
}
