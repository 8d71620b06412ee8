// A small language that's spelled by hand, so that tests can be read.
import ./grammar { Grammar }
import ./language { Language }
import ./spelling { Spellings }
import ./words { Word }

const lexicon: List<(Word, Text)> = [
  (:noun(:baker), "pano"),
  (:noun(:witch), "hexa"),
  (:noun(:goat), "kapra"),
  (:noun(:hat), "chapo"),
  (:noun(:moon), "luna"),
  (:verb(:bring), "porta"),
  (:verb(:sell), "venda"),
  (:color(:red), "ruja"),
  (:number(:two), "du"),
  (:number(:three), "tri"),
  (:ending(:living), "-ni"),
  (:ending(:lifeless), "-ko"),
  (:conjunction, "kai"),
  (:negation, "ne"),
  (:past, "-ta"),
]

pub fn testish() -> Language {
  Language {
    grammar: Grammar {
      order: :who_goods_verb,
      numbers: :before,
      colors: :after,
      negation: :after,
      has_two_endings: true,
      past: :ending,
    },
    idiom: :snowman,
    spellings: Spellings { language_name: "Testish", by_word: Map.of_pairs(lexicon) },
  }
}

// Lays out the tiles with these spellings.
pub fn foreign_tiles(row: Str) -> List<Word> {
  row.words()
    .map(spelled => (lexicon.first_where(entry => entry.1 == spelled) else panic("no such tile")).0)
}

// Lays out the tiles with these labels.
pub fn english_tiles(row: Str) -> List<Word> {
  all: List<Word> = lexicon.map(entry => entry.0) + [:noun(:snowman), :ending(:all_nouns)]
  row.words()
    .map(label => all.first_where(word => word.label() == label) else panic("no such tile"))
}

// At the ferry, these have the idiom on the first, second and third boat, and both marks of the
// past.
pub const ferry_seeds: [Int] = [6, 13, 7]
