// The state of the game. This module knows nothing about the screen.
import random
import ./casebook { Cursor, Step }
import ./desk { Desk }
import ./notebook { Notebook }
import ./posting { Boat, Posting }
import ./puzzle { Puzzle, Seed }
import ./words { Word }

// A fresh seed is short enough to pass on to a friend.
pub const fresh_seeds = 1_000_000

pub type Screen = title | casebook | linking | desk

pub type App {
  pub readonly puzzle: Puzzle,
  pub readonly cursor: Cursor = Cursor {},
  pub notes: Notebook = Notebook.new(),
  pub desk: Desk,
  pub screen: Screen = :title,
  pub title_top: Size? = none,  // the row that the player has scrolled the title to
  pub is_reading_help: Bool = false,
  pub is_confirming_quit: Bool = false,
}

pub fn App.new(posting: Posting, seed: Seed) -> App {
  claim result.desk.serves(result.puzzle)

  App { puzzle: Puzzle.new(posting, seed), desk: Desk.new(posting) }
}

pub fn App.is_on_shift(self) -> Bool {
  @screen is not :title and @desk.arrival(@puzzle) is not none
}

pub fn App.choose_posting(edit self, posting: Posting) { self = App.new(posting, @puzzle.seed) }

pub fn App.offer_next_shift(edit self) {
  var rng = random.new(@puzzle.seed)
  self = App.new(@puzzle.posting.harder(), rng.below(fresh_seeds))
}

// The report gives every answer away, so the notebook is closed once that's been seen.
pub fn App.switch_screen(edit self) {
  if @is_on_shift() {
    @screen = if @screen is :desk { :casebook } else { :desk }
  }
}

pub fn App.boat(self) -> Boat { @desk.boat() }

// If leaving the verdict brings a boat in, the casebook opens at its first example.
pub fn App.leave_verdict(edit self) {
  before = @boat()
  @desk.leave_verdict()
  if @boat() != before {
    @cursor = Cursor.at_start_of(@puzzle.posting, @boat())
    @screen = :casebook
  }
}

pub fn App.move_cursor(edit self, step: Step) { @cursor = @cursor.moved(@puzzle, @boat(), step) }
pub fn App.chosen_tile(self) -> Word { @cursor.word(@puzzle) }

pub fn App.link_chosen_tile(edit self, meaning: Word) {
  @notes.link(@chosen_tile(), meaning)
  @screen = :casebook
}
