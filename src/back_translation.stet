// Translates a whole answer back into the language that the arrival came in.
import ./arrivals { Arrival }
import ./judge { Verdict }
import ./language { Language }
import ./statement { Statement }
import ./words { Word }

// Returns what follows "Translated back:".
pub fn text(language: Language, arrival: Arrival, verdict: Verdict) -> Text {
  as_sentence(language, arrival, verdict) else match verdict.reading {
    :sentence(_) => "there's no way to say that in {language.name()}"
    :garbled(_) => "{verdict.meaningful_glosses().join(" ")} (not a sentence)"
  }
}

// It's none if the answer isn't a sentence, or if it's wrong and is English that the language can't
// say, such as two snowmen or three real moons.
fn as_sentence(language: Language, arrival: Arrival, verdict: Verdict) -> Text? {
  // A right answer always has a translation.
  claim if verdict.reading is :sentence(heard)
      and statement.has_same_meaning(heard, arrival.statement) {
    result is not none
  }

  :sentence(heard) = verdict.reading else return none
  if arrival.direction is :into_foreign { return heard.english() }
  language.spell_all(try say_with_same_meaning(language, arrival.statement, heard))
}

// Where two whales are the idiom, "a whale and two whales" can't be said as it's put. If it's what
// the traveler meant, their own sentence says the same.
fn say_with_same_meaning(language: Language, meant: Statement, heard: Statement) -> List<Word>? {
  // No puzzle means the idiom's words literally, so this means just what the player said.
  claim if result is some(row) and not meant.mentions(language.idiom.literal()) {
    judge.read(language, :into_foreign, row) is :sentence(shown)
      and statement.has_same_meaning(heard, shown)
  }

  if say_as_put(language, heard) is some(tiles) { return tiles }
  if heard.means_same(meant) { language.say(meant) } else { none }
}

// Returns the foreign tiles for this very statement, unless the language lacks one of them or would
// hear them as its idiom.
fn say_as_put(language: Language, heard: Statement) -> List<Word>? {
  // What's shown as a translation means just what the player said, and every tile can be spelled.
  claim if result is some(row) {
    judge.read(language, :into_foreign, row) == :sentence(heard)
      and row.all(tile => language.has(tile))
  }

  if heard.mentions(language.idiom.literal()) { return none }
  tiles = language.say(heard)
  if tiles.all(tile => language.has(tile)) { tiles } else { none }
}
