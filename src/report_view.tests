import ./linguist
import ./newcomer
import ./player { Columns, Player, Rows, backspace, down, escape, large, left, right, up }
import ./posting { Posting }
import ./puzzle { Seed }

test "a perfect shift can be played by keys alone" (posting: Posting, seed: Seed) {
  set_time_limit(120s)
  var officer = Player.new(posting, seed)
  officer.clear_arrivals(posting.total().arrivals - 1)
  officer.press("\t{up.repeat(officer.state.cursor.example)}")
  officer.press("{down.repeat(officer.state.puzzle.idiom_example())}i")
  officer.clear_arrivals(1)
  expect officer.sees("Ambassador at Large") and officer.sees("--seed")
}

test "the report counts first tries, links and hints, and reveals the language" {
  var officer = Player.new()
  officer.link(:number(:two), :number(:three))
  officer.go_to(:conjunction)
  officer.press("h")
  officer.give_up_on(1)
  for _ in 1..6 { officer.clear_arrival() }
  expect officer.sees("5 of 6 cleared at the first try. 1 of 12 tiles linked rightly, with 1 hint.")
  expect officer.sees("✓and") and officer.sees("✗two") and officer.sees("didn't mark it")
  expect officer.sees("obdi-oo kipple, or \"three moons\", means a cheese.")
  expect officer.sees("The order is verb, subject, object. Numbers go after the noun.")
}

test "the last arrival is a reminder to mark the idiom" {
  var officer = Player.at_desk()
  for _ in 1..6 { officer.clear_arrival() }
  expect officer.sees("●●●●●○") and officer.sees("mark the idiom")
}

// Starts with `casebook_keys`, makes a mistake at so many arrivals, and clears the rest.
fn rank_after(casebook_keys: Str, corrected: Size = 0, given_up: Size = 0) -> Text {
  var officer = Player.new()
  officer.press("{casebook_keys}\t")
  officer.give_up_on(given_up)
  for at in given_up..6 {
    if at - given_up < corrected { officer.press("a\r\r{backspace}") }
    officer.clear_arrival()
  }

  officer.screen.cut_text("Your rank: ").1?.lines().first() else panic("there's no rank")
}

test "the top rank needs the idiom marked, and no hints" {
  mark = "{down.repeat(Player.new().state.puzzle.idiom_example())}i"
  expect rank_after(mark) == "Ambassador at Large"
  expect rank_after("\ra{mark}") == "Ambassador at Large"
  expect rank_after("h{mark}") == "Chief Interpreter"
  expect rank_after("h{backspace}{mark}") == "Chief Interpreter"
  expect rank_after("h\ra{mark}") == "Chief Interpreter"
  expect rank_after("") == "Chief Interpreter"
  expect rank_after("i") == "Chief Interpreter"
  expect rank_after("{mark}i") == "Chief Interpreter"
}

test "only first tries count toward the rank" {
  mark = "{down.repeat(Player.new().state.puzzle.idiom_example())}i"
  expect rank_after(mark, corrected: 1) == "Trusted with the Good Stamp"
  expect rank_after(mark, given_up: 1) == "Trusted with the Good Stamp"
  expect rank_after(mark, corrected: 2, given_up: 1) == "Trusted with the Good Stamp"
  expect rank_after(mark, corrected: 2, given_up: 2) == "Junior Phrase Book Holder"
  expect rank_after(mark, corrected: 5) == "Junior Phrase Book Holder"
  expect rank_after(mark, corrected: 6) == "International Incident"
}

fn side(is_first: Bool) -> Str {
  if is_first { "before" } else { "after" }
}

fn check_revealed_language(posting: Posting, seed: Seed) {
  var officer = Player.new(posting, seed, large)
  officer.give_up_on(posting.total().arrivals - 1)
  officer.press("\t")
  theory = newcomer.study(edit officer)[0]
  officer.give_up_on(1)
  report = officer.look()
  expect Map.of(report.tiles(), tile => (tile.face, tile.note))
    == Map.of_pairs(theory.meanings.map((face, meaning) => (face, meaning.label())))

  (rules, saying) = (theory.rules, theory.idiom())
  spelled = linguist.print(theory.spell(rules.phrase(saying.literally)) else [])
  expect report.prose()
    .contains("{spelled}, or \"{saying.literally.english()}\", means {saying.sense.english()}.")
  expect report.prose().contains("in example {saying.odd_one + 1}.")

  order = rules.order.char_list().map(part => match part {
    's' => "subject"
    'v' => "verb"
    else => "object"
  })

  var told = "The order is {order.join(", ")}. Numbers go {side(rules.is_number_first)} the noun."
  if posting is not :footbridge { told.add(" Colors go just {side(rules.is_color_first)} it.") }
  if posting is :terminal | :ferry {
    told.add(" \"Not\" goes {side(rules.is_not_first)} the verb.")
  }

  if theory.spell([:past]) is some([mark]) {
    expect rules.past == if mark.starts_with("-") { :after_verb } else { :first }
    told.add(
      " In the past, {if rules.past is :first { "a sentence opens with" } else { "verbs end in" }} {mark}."
    )
  }

  match theory.spell([:ending(:living), :ending(:lifeless)]) {
    some(faces) => told.add(" Plurals end in {faces[0]} if they're alive, and {faces[1]} if not.")
    none =>
      told.add(" Plurals end in {linguist.print(theory.spell([:ending(:all_nouns)]) else [])}.")
  }

  expect report.prose().contains(told)
}

test "the report reveals the language that the casebook taught" (posting: Posting, seed: Seed) {
  set_time_limit(120s)
  check_revealed_language(posting, seed)
}

test "the report tells the sides of numbers, colors and \"not\" apart" {
  check_revealed_language(:terminal, each(0..8))
}

test "the ferry's report covers the whole shift, and n offers the ferry again" (seed: Seed) {
  set_time_limit(120s)
  var officer = Player.new(:ferry, seed)
  officer.clear_arrivals(6)
  officer.give_up_on(6)
  game = copy officer.state.puzzle
  told = officer.look().prose()
  expect told.contains("Trusted with the Good Stamp") and told.contains("6 of 12")
  expect told.contains("In the past, ") and told.contains("--posting ferry --seed {seed}")
  expect Set.of(officer.look().faces()) == Set.of(
    game.examples.flat_map(
      example => game.language.say(example).map(tile => "{game.language.spell(tile)}")
    )
  )
  officer.press("n")
  expect officer.sees("NOTHING TO DECLARE BUT IDIOMS") and officer.sees("▸ The Night Ferry")
}

test "the ferry's report fits 80 by 24, even with a hint on every tile" {
  set_time_limit(120s)
  var officer = Player.new(:ferry, each(0..30))
  for tile in officer.state.puzzle.language.vocabulary() { officer.state.notes.take_hint(tile) }
  officer.give_up_on(12)
  expect officer.sees("Your rank: ") and officer.sees("--seed")
}

test "the Grand Terminal has no past, and its report offers the ferry" {
  var officer = Player.at_desk(:terminal, 7)
  for _ in 0..10 {
    expect officer.sees("Povuzish") and officer.sees("Press a letter") and not officer.sees("-ed")
    officer.give_up_on(1)
  }

  expect officer.sees("Your rank: ") and not officer.sees("past")
  officer.press("n")
  expect officer.sees("▸ The Night Ferry")
}

test "the report only credits a mark on the idiom's own example" {
  var officer = Player.new()
  marked = each(0..6)
  officer.press("{down.repeat(marked)}i")
  officer.give_up_on(6)
  expect officer.look().prose().contains("You spotted it")
    == (marked == officer.state.puzzle.idiom_example())
}

test "Enter leaves the last answer but not the report, and n offers another shift" {
  var officer = Player.new(seed: 7)
  officer.give_up_on(5)
  officer.press("a\rs")
  expect officer.sees("The chief inspector sighs")
  officer.press("\r".repeat(5))
  expect officer.sees("International Incident") and officer.sees("--posting footbridge --seed 7")
  expect officer.sees("n another shift")
  officer.press("n")
  expect officer.sees("NOTHING TO DECLARE BUT IDIOMS")
  expect officer.sees("▸ The Harbor") and officer.sees("Llevethic")
}

test "no key but n or q loses the report, however the shift ended" (
  posting: Posting,
  seed: Seed,
  size: (Columns, Rows),
  gives_up_last: Bool,
  choices: List<u8>,
) {
  set_time_limit(120s)
  var officer = Player.new(posting, seed, size)
  officer.give_up_on(posting.total().arrivals - 1)
  if gives_up_last { officer.give_up_on(1) } else { officer.clear_arrival() }
  report = officer.read_page()
  expect report.prose().contains("Your rank: ")

  keys: List<Str> = ["\r", "?", " ", "\t", escape, backspace, up, down, left, right]
    + "a h i s y < > +".words().list()
  for choice in choices.first_items(30) { officer.press(keys[choice % keys.size]) }

  // The first of these closes the help, if it's open.
  officer.press("\r".repeat(3))
  expect officer.sees("another shift") and officer.read_page() == report
}
