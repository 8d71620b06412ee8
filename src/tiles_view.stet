// How tiles look and how they're picked, on every screen that has them.
import extra/term_ui as ui
import extra/tui { Run, Style }
import ./language { Language }
import ./notebook { Notebook }
import ./page { faint, run }
import ./words { Word }

// There's no q, since that quits.
const letters = "abcdefghijklmnoprstuvwxyz"

const note_style = Style { color: :green }

// Returns the key that picks the choice at this position.
pub fn letter(position: Size) -> Str { letters[position..position + 1] }

// Returns the choice whose letter has just been pressed.
pub fn pressed_choice(choices: [Word]) -> Word? {
  var picked: Word? = none
  for position, choice in choices {
    if ui.is_pressed(:char(Char(letters[position]))) { picked = choice }
  }

  picked
}

// Some terminals send Ctrl-H for Backspace.
pub fn is_backspace_pressed() -> Bool {
  ui.is_pressed(:backspace) or ui.is_pressed(:char('h'), mods: :ctrl)
}

pub fn english(tile: Word) -> Run { run(" {tile.label()} ", page.english_tile) }

pub fn foreign(tongue: Language, tile: Word) -> Run {
  run(" {tongue.spell(tile)} ", page.foreign_tile)
}

// Returns what goes under a foreign tile: the meaning that the player has linked it to.
pub fn note(notes: Notebook, tile: Word) -> Run {
  meaning = notes.links.get(tile) else return run(" ·", faint)
  run(" {meaning.label()}", note_style)
}
