// The state of the game. This module knows nothing about the screen.
import ./casebook { Cursor, Step }
import ./desk { Desk }
import ./notebook { Notebook }
import ./posting { Posting }
import ./puzzle { Puzzle, Seed }
import ./words { Word }

pub type Screen = casebook | linking | desk

pub type App {
  pub readonly puzzle: Puzzle,
  pub readonly cursor: Cursor = Cursor {},
  pub notes: Notebook = Notebook.new(),
  pub desk: Desk = Desk.new(),
  pub screen: Screen = :casebook,
}

pub fn App.new(posting: Posting, seed: Seed) -> App { App { puzzle: Puzzle.new(posting, seed) } }

fn App.is_shift_over(self) -> Bool { @desk.arrival(@puzzle) is none }

// The report gives every answer away, so the notebook is closed once that's been seen.
pub fn App.switch_screen(edit self) {
  if not @is_shift_over() {
    @screen = if @screen is :desk { :casebook } else { :desk }
  }
}

pub fn App.move_cursor(edit self, step: Step) { @cursor = @cursor.moved(@puzzle, step) }
pub fn App.chosen_tile(self) -> Word { @cursor.word(@puzzle) }

pub fn App.link_chosen_tile(edit self, meaning: Word) {
  @notes.link(@chosen_tile(), meaning)
  @screen = :casebook
}
