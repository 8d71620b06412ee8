import ./player {
  Columns, Player, Rows, backspace, ctrl_h, delete, down, escape, give_up_keys, large, left, right,
  up,
}
import ./posting { Posting }
import ./puzzle { Seed }
import ./sight { Sight }

test "a posting is chosen on the title screen" {
  var officer = Player.at_title()
  officer.press("\t{up}{down.repeat(4)}")
  expect officer.sees("▸ The Night Ferry")
  officer.press("{up}{up}")
  expect officer.sees("▸ The Harbor")
  officer.press("\r")
  expect officer.sees("CUSTOMS · The Harbor")
    and officer.sees(officer.state.puzzle.examples[0].english())
}

test "q quits at once from the title, but asks first during a shift" {
  var idle = Player.at_title(), busy = Player.new()
  idle.press("q")
  expect idle.session.has_quit()

  busy.press("\tqa{escape}")
  expect not busy.session.has_quit() and busy.state.desk.answer().tiles.is_empty()
  busy.press("qq")
  expect busy.session.has_quit()
}

test "after a shift, the next posting is offered with a clean notebook and a new seed" {
  var officer = Player.new()
  officer.press("h")
  officer.give_up_on(6)
  officer.press("\t")
  expect officer.sees("International Incident")
  officer.press("n")
  expect officer.sees("▸ The Harbor") and officer.state.puzzle.seed != 1
  expect officer.state.notes.links.is_empty() and officer.state.desk.stamps.is_empty()
}

test "the header has a mark for how each arrival went" {
  var officer = Player.new()
  officer.give_up_on(1)
  officer.press("a\r\r{backspace}")
  for _ in 0..2 { officer.clear_arrival() }
  expect officer.sees(" ✗◐●○○○ ")
}

fn header_line(officer: Player) -> Text { officer.screen.lines()[0] }

test "a narrow header leaves out CUSTOMS, and then the posting" {
  (columns, expected) = each(
    (80, " CUSTOMS · The Grand Terminal · Povuzish             ○○○○○○○○○○  ? help  q quit"),
    (62, " The Grand Terminal · Povuzish     ○○○○○○○○○○  ? help  q quit"),
    (40, " Povuzish    ○○○○○○○○○○  ? help  q quit"),
  )

  expect header_line(Player.new(:terminal, 7, (columns, 12))) == expected
}

test "twelve stamps and a long name leave no room for q quit" {
  expect header_line(Player.new(:ferry, 6, (40, 12))) == " Bamplenian        ○○○○○○○○○○○○  ? help"
}

test "at every width, the header has whole parts, and lacks only those that it has no room for" (
  level: Posting,
  seed: Seed,
) {
  set_time_limit(120s)
  var officer = Player.at_title(level, seed)
  name = copy officer.state.puzzle.language.name()
  for columns in 40..=80 {
    officer.session.resize((columns, 12))
    officer.press("")
    line = header_line(officer)
    full = " {"○".repeat(level.total().arrivals)}  ? help  q quit"
    corner = if " {name}{full} ".char_count() <= columns {
      full
    } else {
      full.trim_suffix("  q quit")
    }

    expect line.ends_with(corner) and line.char_count() == columns - 1

    // What's left out is the start of the whole, and its last part is wider than the gap.
    start = line.trim_suffix(corner)
    shown = start.trim().split_text(" · ").list()
    whole: List<Str> = ["CUSTOMS", level.title, name]
    expect shown.last() == name and shown == whole.last_items(shown.size)
    if whole[..whole.size - shown.size].last() is some(dropped) {
      expect "{dropped} · ".char_count() > start.size - start.trim_end().size
    }
  }
}

// At 40 columns, this only happens beside the Night Ferry's twelve stamps.
test "the last part that the header leaves out is q quit" {
  (columns, expected) =
    each((37, " Povuzish ○○○○○○○○○○  ? help  q quit"), (36, " Povuzish        ○○○○○○○○○○  ? help"))

  var session = ui.Session.new((columns, 1))
  frame = session.render((edit provider) => with ui.View = edit provider {
    header(App.new(:terminal, 7))
  })

  expect frame.text().lines() == [expected]
}

type Extent = Int where 1 <= it <= 100

test "any keys can be pressed on a screen of any size" (
  level: Posting,
  size: (Extent, Extent),
  choices: List<u8>,
) {
  set_time_limit(120s)
  keys: List<Str> = [
    "\r",
    "\r",
    "\r",
    "\t",
    escape,
    backspace,
    delete,
    up,
    down,
    left,
    player.right,
    give_up_keys,
  ] + "a b c d e f h i m n s v z q ? < > + é".words().list()
  var officer = Player.new(level, size: size)
  for choice in choices.first_items(100) {
    officer.press(keys[choice % keys.size])
    expect officer.state.desk.stamps.size <= officer.state.puzzle.arrivals.size
  }
}

test "wherever keys lead, Ctrl-H does just what Backspace does" (
  level: Posting,
  size: (Columns, Rows),
  choices: List<u8>,
) {
  set_time_limit(120s)
  steps: List<Str> = [escape, "\r", "\t", "a", "h", "s", "+", "?", "q", left, give_up_keys]

  // A link and a row give Backspace something to do.
  var officer = Player.new(level, size: size)
  officer.press("h\tab")
  for choice in choices.first_items(30) {
    var usual = copy officer, other = copy officer
    usual.press(backspace)
    other.press(ctrl_h)
    expect other.screen == usual.screen
    expect other.state.desk == usual.state.desk and other.state.notes == usual.state.notes
    officer.press(steps[choice % steps.size])
  }
}

// Plays the same keys on a small screen, and on one where nothing wraps.
data Twins { small: Player, large: Player }

fn Twins.press(edit self, keys: Str) {
  @small.press(keys)
  @large.press(keys)
}

fn tiles_with_notes(page: Sight) -> List<(Text, Text)> {
  page.tiles().map(tile => (tile.face, tile.note))
}

fn characters_in(page: Sight) -> List<Text> {
  page.rows.flat_map(row => sight.marks(row)).map(cell => cell.text).sorted()
}

fn Twins.expect_same_page(edit self) {
  (on_small, on_large) = (@small.read_page(), @large.read_page())
  expect tiles_with_notes(on_small) == tiles_with_notes(on_large)
  expect characters_in(on_small) == characters_in(on_large)
}

fn chosen_tile_with_note(officer: Player) -> List<(Text, Text)> {
  chosen = officer.look().tiles().filter(tile => tile.style == page.chosen_tile)
  chosen.map(tile => (tile.face, tile.note))
}

fn from_text(officer: Player, start: Str) -> Text { officer.look().cut(start).1.prose() }

test "a small screen loses nothing that a large one shows" (
  level: Posting,
  seed: Seed,
  size: (Columns, Rows),
) {
  set_time_limit(120s)
  var both = Twins { small: Player.new(level, seed, size), large: Player.new(level, seed, large) }

  // Notes make tiles wider, so each tile gets one.
  for _ in 0..20 {
    both.press("\r")
    expect from_text(both.small, "What does").replace("─", "").words().list()
      == from_text(both.large, "What does").replace("─", "").words().list()
    both.press("{escape}h")
    expect chosen_tile_with_note(both.small) == chosen_tile_with_note(both.large)
    both.press(right)
  }

  both.press("?")
  both.expect_same_page()
  both.press("\r\t")
  for _ in 0..2 {
    both.press("abcdefgh")
    expect tiles_with_notes(both.small.read_page()) == tiles_with_notes(both.large.read_page())
    both.press("\r")
    both.expect_same_page()
    both.press("s")
    both.expect_same_page()
    both.press("\r")
  }

  both.small.give_up_on(level.total().arrivals - 2)
  both.large.give_up_on(level.total().arrivals - 2)
  both.expect_same_page()
}

test "the title says what each posting adds, however narrow the screen" {
  var officer = Player.at_title(size: each((40, 12), (50, 20), (80, 24)))
  expect officer.look().prose().contains("▸ The Footbridge word order, numbers and a plural")
  officer.press(down.repeat(2))
  expect officer.look().prose().contains("▸ The Grand Terminal adds denials and more words")
}

test "a screen that's too small to play on says so" {
  expect Player.new(size: each((39, 24), (80, 11))).sees("Too small: needs 40 by 12")
  expect not Player.new(size: (40, 12)).sees("Too small")
}
