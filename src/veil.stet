// Keeps a verdict from giving away an idiom that's still to come.
import ./judge { Verdict }
import ./posting { Boat }
import ./puzzle { Puzzle }
import ./puzzle_spec { uses_idiom }
import ./statement { Phrase }

// Returns a verdict as the player may see it. The idiom holds from the start, but what it means is
// a mystery until its boat is in.
pub fn veiled(game: Puzzle, boat: Boat, verdict: Verdict) -> Verdict {
  claim if not game.has_idiom_by(boat) and result.reading is :sentence(shown) {
    not uses_idiom(game.language, shown)
  }

  // Nothing else about it changes.
  claim result == Verdict { ..verdict, reading: result.reading }
  claim result == verdict
    or (not game.has_idiom_by(boat)
      and verdict.reading is :sentence(heard)
      and uses_idiom(game.language, heard))

  :sentence(heard) = verdict.reading else return verdict
  if game.has_idiom_by(boat) { return verdict }
  shown = heard.replacing(game.language.idiom.meaning(), Phrase { noun: :mystery })
  Verdict { ..verdict, reading: :sentence(shown) }
}
