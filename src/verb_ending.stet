// The "-s" of "sells", which an English answer may have or leave out, and which adds no meaning.
import ./grammar { english }
import ./statement { Statement }
import ./words { Word }

// Returns the position of the verb's "-s" in a row of English tiles. English only has it after a
// single traveler's verb, in the present and without "not". The goods aren't looked at, so that a
// mix-up among them is told as it would be without this tile.
pub fn find(tiles: [Word]) -> Size? {
  // It's found in every sentence that has it, and no noun's ending is taken for it.
  claim every said: Statement {
    if tiles == grammar.sentence_tiles(english, said) { result is none }
  }

  claim every said: Statement {
    if is_with_verb_ending(tiles, said) {
      result is some(at) and tiles[..at] + tiles[at + 1..] == grammar.sentence_tiles(english, said)
    }
  }

  // One traveler is a noun with no ending and no number, so only a color can come before it.
  at = match tiles {
    [:noun(_), :verb(_), :ending(:all_nouns), ..] => 2
    [:color(_), :noun(_), :verb(_), :ending(:all_nouns), ..] => 3
    else => return none
  }

  is_doubled = tiles.get(at + 1) is some(:ending(_))
  if is_doubled or tiles.has(:negation) or tiles.has(:past) { none } else { at }
}

// English says "the king sells", but "the kings sell", "does not sell" and "sold".
pub spec fn is_with_verb_ending(tiles: [Word], said: Statement) -> Bool {
  said.who.amount is :one
    and not said.is_past
    and not said.is_denied
    and tiles
      == grammar.phrase_tiles(english, said.who)
        + [:verb(said.verb), :ending(:all_nouns)]
        + grammar.part_tiles(english, :goods, said)
}
