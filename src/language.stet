// An invented language: a grammar, a spelling for each word, and one idiom.
import ./grammar { Grammar }
import ./idiom { Idiom }
import ./spelling { Spellings }
import ./statement { Statement }
import ./words { Word }

pub data Language { grammar: Grammar, idiom: Idiom, spellings: Spellings }

pub fn Language.name(self) -> Str { @spellings.language_name }

pub fn Language.has(self, word: Word) -> Bool { @spellings.by_word.has(word) }

pub fn Language.spell(self, word: Word) -> Str {
  @spellings.by_word.get(word) else panic("only words of the language are spelled")
}

// Spells a row of tiles as it would be printed, with each ending joined to its word.
pub fn Language.spell_all(self, tiles: [Word]) -> Text {
  tiles.map(word => @spell(word)).join(" ").replace(" -", "-")
}

// Returns the words in the language's own alphabetical order, which says nothing of their meanings.
pub fn Language.vocabulary(self) -> List<Word> {
  @spellings.by_word.keys().sorted_by(word => @spell(word))
}

// Returns whether it takes the idiom to say this.
pub fn Language.uses_idiom(self, statement: Statement) -> Bool {
  statement.mentions(@idiom.meaning())
}

pub fn Language.say(self, statement: Statement) -> List<Word> {
  claim result == @sentence(statement)

  @grammar.write(@idiom.apply(statement))
}

pub spec fn Language.sentence(self, statement: Statement) -> [Word] {
  grammar.sentence_tiles(@grammar, @idiom.apply(statement))
}

// Fails with a Garble if the tiles aren't a sentence.
pub fn Language.hear(self, tiles: [Word]) -> Statement { @idiom.resolve(@grammar.read(tiles)) }

// Nothing calls the next two functions. They're here for their claims, which prove that saying and
// hearing undo each other.

// Whatever is said is heard as it was meant, unless it's literally about the idiom's three moons.
pub fn is_heard_as_meant(language: Language, statement: Statement) -> Bool {
  require not statement.mentions(language.idiom.literal())

  claim succeeds and result

  language.hear(language.say(statement)) == statement
}

// Nothing is heard that wasn't said: saying it again takes the very same tiles.
pub fn is_said_as_heard(language: Language, tiles: [Word]) -> Bool {
  require not tiles.has(:noun(language.idiom.sense))

  claim if succeeds { result }

  meant = language.hear(tiles)
  spec said = language.grammar.read(tiles)
  proof grammar.nouns_have_tiles(language.grammar, said, language.idiom.meaning())
  language.say(meant) == tiles
}
