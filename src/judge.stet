// Decides what a row of tiles means, and whether that's what the arrival needed.
import ./arrivals { Arrival, Direction }
import ./grammar { Garble, english }
import ./language { Language }
import ./statement { Statement }
import ./verb_ending { is_with_verb_ending }
import ./words { Word }

pub type Reading = sentence(Statement) | garbled(Garble)

pub data Verdict {
  tiles: List<Word>,
  glosses: List<Text>,  // the translation of each tile, in the order that they were laid
  verb_ending: Size?,   // where English has the "-s" of "sells", which adds no meaning
  reading: Reading,
  is_right: Bool,
}

pub fn judge(language: Language, arrival: Arrival, tiles: [Word]) -> Verdict {
  // Any sentence that means the right thing is accepted.
  claim every said: Statement {
    if is_reading(language, arrival.direction, tiles, said) {
      result.reading == :sentence(meaning_of(language, arrival.direction, said))
        and result.is_right == statement.has_same_meaning(
          meaning_of(language, arrival.direction, said),
          arrival.statement,
        )
    }
  }

  // Nothing else is, and no row is reported as a sentence that it isn't.
  claim if result.is_right { result.reading is :sentence(_) }
  claim if result.reading is :sentence(_) {
    any said: Statement { is_reading(language, arrival.direction, tiles, said) }
  }

  // It's translated back tile for tile.
  claim result.tiles == tiles and result.glosses.size == tiles.size
  claim every at, tile in tiles {
    result.glosses[at]
      == if result.verb_ending == at { "(none)" } else { gloss(language, arrival.direction, tile) }
  }

  // The only tile that can go untranslated is an English "-s" straight after a verb.
  claim if result.verb_ending is some(at) {
    arrival.direction is :into_english
      and 0 < at < tiles.size
      and tiles[at - 1] is :verb(_)
      and tiles[at] == :ending(:all_nouns)
  }

  ending_at = if arrival.direction is :into_english { verb_ending.find(tiles) } else { none }
  var glosses = tiles.map(tile => gloss(language, arrival.direction, tile))
  if ending_at is some(at) { glosses[at] = "(none)" }
  reading = read(language, arrival.direction, tiles)
  Verdict {
    tiles,
    glosses,
    verb_ending: ending_at,
    reading,
    is_right: reading is :sentence(heard) and heard.means_same(arrival.statement),
  }
}

fn without<T: Copy>(items: [T], position: Size?) -> List<T> {
  at = position else return items
  items[..at] + items[at + 1..]
}

// These two leave out the verb's "-s".
pub fn Verdict.meaningful_tiles(self) -> List<Word> { without(@tiles, @verb_ending) }
pub fn Verdict.meaningful_glosses(self) -> List<Text> { without(@glosses, @verb_ending) }

spec fn is_reading(
  language: Language,
  direction: Direction,
  tiles: [Word],
  said: Statement,
) -> Bool {
  match direction {
    :into_english =>
      tiles == grammar.sentence_tiles(english, said) or is_with_verb_ending(tiles, said)
    :into_foreign => tiles == grammar.sentence_tiles(language.grammar, said)
  }
}

spec fn meaning_of(language: Language, direction: Direction, said: Statement) -> Statement {
  if direction is :into_english { said } else { language.idiom.resolve(said) }
}

// Returns what the desk takes an answer to mean.
pub fn read(language: Language, direction: Direction, tiles: [Word]) -> Reading {
  heard = (if direction is :into_english {
    english.read(without(tiles, verb_ending.find(tiles)))
  } else {
    language.hear(tiles)
  }) catch problem {
    return :garbled(problem)
  }

  :sentence(heard)
}

// Translates one tile of an answer back into the language that the arrival came in.
fn gloss(language: Language, direction: Direction, tile: Word) -> Text {
  if direction is :into_foreign { return tile.label() }
  if tile == :noun(language.idiom.sense) {
    return language.spell_all(language.grammar.write_phrase(language.idiom.literal()))
  }

  if tile is :ending(_) and language.grammar.has_two_endings {
    return "{language.spell(:ending(:living))}/{language.spell(:ending(:lifeless))}"
  }

  language.spell(tile)
}

// Returns one of the right answers.
pub fn model_answer(language: Language, arrival: Arrival) -> List<Word> {
  // No puzzle means the idiom's words literally, so each of its arrivals can be cleared.
  claim arrival.statement.mentions(language.idiom.literal())
    or read(language, arrival.direction, result) == :sentence(arrival.statement)

  match arrival.direction {
    :into_english => english.write(arrival.statement)
    :into_foreign => language.say(arrival.statement)
  }
}
