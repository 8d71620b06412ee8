// The screen at the end of a shift: how it went, and how the language really works.
import extra/term_ui as ui
import extra/tui { Style }
import ./app { App }
import ./grammar { Role }
import ./page { Block, Page, accent, faint, run, strong }
import ./puzzle_spec { uses_idiom }
import ./tiles_view
import ./words { Word }

const good = Style { color: :green }
const bad = Style { color: :red }

pub fn show(edit state: App, columns: Size) {
  var body = Page.new(columns)
  body.blank()
  summarize(state, edit body)
  body.blank()
  reveal_idiom(state, edit body)
  body.blank()
  body.paragraph([run("The grammar. ", accent), run(describe(state))])
  body.blank()
  body.grid(state.puzzle.language.vocabulary().map(tile => entry(state, tile)))
  body.blank()
  body.text(
    "To play this language again: --posting {state.puzzle.posting.name} --seed {state.puzzle.seed}",
    faint,
  )

  // Enter leaves every verdict, so it's pressed by habit, and does nothing here.
  body.show_to_read("report", [("n", "another shift"), ("q", "quit")])
  if ui.is_pressed(:char('n')) { state.offer_next_shift() }
}

fn has_spotted_idiom(state: App) -> Bool { state.notes.suspect == state.puzzle.idiom_example() }

fn rank(state: App) -> Str {
  // The top rank is for a shift with no mistakes and no hints, in which the idiom was marked.
  claim (result == "Ambassador at Large")
    == (state.desk.stamps.all(stamp => stamp is :first_try)
      and state.notes.hinted.is_empty()
      and state.notes.suspect is some(marked)
      and state.puzzle.examples.get(marked) is some(example)
      and uses_idiom(state.puzzle.language, example))

  total = state.desk.stamps.size
  cleared = state.desk.stamps.count(stamp => stamp is :first_try)
  if cleared == total {
    is_unaided = state.notes.hinted.is_empty() and has_spotted_idiom(state)
    if is_unaided { "Ambassador at Large" } else { "Chief Interpreter" }
  } else if cleared * 2 >= total {
    "Trusted with the Good Stamp"
  } else if cleared > 0 {
    "Junior Phrase Book Holder"
  } else {
    "International Incident"
  }
}

fn summarize(state: App, edit body: Page) {
  stamps = state.desk.stamps
  cleared = stamps.count(stamp => stamp is :first_try)
  hints = state.notes.hinted.size
  body.paragraph([run("The shift is over. Your rank: ", accent), run(rank(state), strong)])

  words = state.puzzle.language.vocabulary()
  linked = words.count(tile => state.notes.links.get(tile) == tile)
  body.text(
    "{cleared} of {stamps.size} cleared at the first try. {linked} of {words.size} tiles linked rightly, with {hints.with_noun("hint", "hints")}."
  )
}

fn reveal_idiom(state: App, edit body: Page) {
  language = state.puzzle.language
  saying = language.idiom
  spelled = language.spell_all(language.grammar.write_phrase(saying.literal()))
  example = state.puzzle.idiom_example() + 1
  body.paragraph([
    run("The idiom. ", accent),
    run(spelled, strong),
    run(
      ", or \"{saying.literal().english()}\", means {saying.meaning().english()}. {saying.origin} "
    ),
    if has_spotted_idiom(state) {
      run("You spotted it in example {example}.", good)
    } else {
      run("You didn't mark it, in example {example}.", bad)
    },
  ])
}

table role_name(role: Role) -> Str {
  :who   => "subject"
  :verb  => "verb"
  :goods => "object"
}

// Only tells of the rules that this posting uses.
fn describe(state: App) -> Text {
  language = state.puzzle.language
  rules = language.grammar
  order = [rules.order.first, rules.order.second, rules.order.third].map(role => role_name(role))
  var text = "The order is {order.join(", ")}. Numbers go {rules.numbers.name} the noun."
  if state.puzzle.posting.total().colors > 0 { text.add(" Colors go just {rules.colors.name} it.") }
  if language.has(:negation) { text.add(" \"Not\" goes {rules.negation.name} the verb.") }
  if language.has(:past) {
    text.add(match rules.past {
      :ending => " In the past, verbs end in {language.spell(:past)}."
      :opener => " In the past, a sentence opens with {language.spell(:past)}."
    })
  }

  text
    + if rules.has_two_endings {
      " Plurals end in {language.spell(:ending(:living))} if they're alive, and {language.spell(:ending(:lifeless))} if not."
    } else {
      " Plurals end in {language.spell(:ending(:all_nouns))}."
    }
}

fn entry(state: App, tile: Word) -> Block {
  meaning = match state.notes.links.get(tile) {
    none => run(" {tile.label()}")
    some(linked) if linked == tile => run("✓{tile.label()}", good)
    some(_) => run("✗{tile.label()}", bad)
  }

  Block { rows: [[tiles_view.foreign(state.puzzle.language, tile)], [meaning]] }
}
