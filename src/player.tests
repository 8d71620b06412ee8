// Plays the game by its keys, with no terminal.
import extra/term_ui as ui
import extra/tui { Frame }
import ./app { App }
import ./arrivals { Arrival }
import ./judge
import ./page
import ./posting { Boat, Posting }
import ./puzzle { Seed }
import ./sight { Sight }
import ./tiles_view
import ./view
import ./words { Word }

pub const up = "\x1b[A"
pub const down = "\x1b[B"
pub const right = "\x1b[C"
pub const left = "\x1b[D"
pub const page_up = "\x1b[5~"
pub const page_down = "\x1b[6~"
pub const backspace = "\x7f"
pub const delete = "\x1b[3~"
pub const escape = "\x1b"
pub const ctrl_h = "\x08"
pub const home = "\x1b[H"
pub const end = "\x1b[F"

// At the desk, these hand in the tray's first tile, ask for the answer and call the next arrival.
pub const give_up_keys = "a\rs\r"

// A screen on which nothing wraps or scrolls.
pub const large: (Int, Int) = (200, 60)

// The sizes of a small screen that README.md says can be played on.
pub type Columns = Int where 40 <= it <= 80
pub type Rows = Int where 12 <= it <= 24

pub data Player {
  state: App,
  session: ui.Session,
  frame: Frame = Frame.new((1, 1)),
  screen: Text = "",
}

pub fn Player.at_title(
  posting: Posting = :footbridge,
  seed: Seed = 1,
  size: (Int, Int) = (80, 24),
) -> Player {
  var player = Player { state: App.new(posting, seed), session: ui.Session.new(size) }
  player.press("")
  player
}

// Starts a shift, which opens at the casebook.
pub fn Player.new(
  posting: Posting = :footbridge,
  seed: Seed = 1,
  size: (Int, Int) = (80, 24),
) -> Player {
  var player = Player.at_title(posting, seed, size)
  player.press("\r")
  player
}

// At the ferry, gives up on every arrival until this boat is in.
pub fn Player.at_boat(
  posting: Posting,
  boat: Boat,
  seed: Seed,
  size: (Int, Int) = (80, 24),
) -> Player {
  var player = Player.new(posting, seed, size)
  if posting is :ferry { player.give_up_on(4 * Int(boat)) }
  player
}

// Goes to the desk, and calls the arrival with this number. Those on earlier boats are given up,
// and the others are sent back.
pub fn Player.at_desk(
  posting: Posting = :footbridge,
  seed: Seed = 1,
  size: (Int, Int) = (80, 24),
  arrival: Size = 1,
) -> Player {
  var officer = Player.at_boat(posting, posting.boat_after(arrival - 1), seed, size)
  officer.press("\t{"+".repeat(arrival - 1 - officer.state.desk.stamps.size)}")
  expect officer.sees("Arrival {arrival}.")
  officer
}

pub fn Player.press(edit self, keys: Str) {
  @session.send_keys(keys, uses_alt: false)
  @frame =
    @session.render((edit provider) => with ui.View = edit provider { view.show(edit @state) })
  @screen = @frame.text()
}

pub fn Player.sees(self, text: Str) -> Bool { @screen.contains(text) }

pub fn Player.look(self) -> Sight { Sight.of(@frame) }

// Returns the rows between the header and the help at the bottom.
pub fn Player.look_at_body(self) -> Sight {
  screen = @look()
  help = screen.rows.find_where(row => row.any(piece => {
    (piece.style == page.accent and piece.text is "↑↓" | "←→" | "Enter")
      or piece.text.contains("another shift")
  })) else panic("the keys aren't in sight:\n{@screen}")

  screen.part(1, help)
}

// Scrolls from the top of the page to the bottom, and returns all that came into sight.
pub fn Player.read_page(edit self) -> Sight {
  @press(home)
  var whole = @look_at_body()
  loop {
    before = @look_at_body()
    @press(down)
    after = @look_at_body()
    if after == before { return whole }
    whole.rows.extend(after.rows.last_items(1))
  }
}

// Moves the casebook's cursor to a tile.
pub fn Player.go_to(edit self, tile: Word) {
  while @state.chosen_tile() != tile { @press(right) }
}

pub fn Player.link(edit self, tile: Word, meaning: Word) {
  @go_to(tile)
  position =
    @state.puzzle.meanings_by(@state.boat()).find(meaning) else panic("that meaning isn't offered")
  @press("\r{tiles_view.letter(position)}")
}

pub fn Player.link_every_tile(edit self) {
  for word in @state.puzzle.language.vocabulary() { @link(word, word) }
}

pub fn Player.arrival(self) -> Arrival {
  @state.desk.arrival(@state.puzzle) else panic("the queue is empty")
}

pub fn Player.model_answer(self) -> List<Word> {
  judge.model_answer(@state.puzzle.language, @arrival())
}

// Returns the faces of these tiles in the language that the desk wants, as in "king sell goose".
pub fn Player.faces_of(self, tiles: [Word]) -> Text {
  if @arrival().direction is :into_english { return tiles.map(tile => tile.label()).join(" ") }
  tiles.map(tile => @state.puzzle.language.spell(tile)).join(" ")
}

pub fn Player.lay(edit self, tiles: [Word]) {
  tray = @state.puzzle.tray_by(@state.boat(), @arrival().direction)
  for tile in tiles {
    @press(tiles_view.letter(tray.find(tile) else panic("it's not in the tray")))
  }
}

// Answers the arrival at the desk rightly, and calls the next.
pub fn Player.clear_arrival(edit self) {
  @lay(@model_answer())
  @press("\r")
  expect @sees("CLEARED")
  @press("\r")
}

// Goes back to the desk after a mix-up, and takes the row off.
pub fn Player.start_again(edit self) {
  @press("\r{backspace.repeat(@state.desk.answer().tiles.size)}")
}

// A boat that comes in opens the casebook.
pub fn Player.return_to_desk(edit self) {
  if @state.screen is :casebook { @press("\t") }
}

pub fn Player.clear_arrivals(edit self, count: Size) {
  for _ in 0..count {
    @return_to_desk()
    @clear_arrival()
  }
}

pub fn Player.give_up_on(edit self, count: Size) {
  for _ in 0..count {
    @return_to_desk()
    @press(give_up_keys)
  }
}
