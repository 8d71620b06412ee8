import random
import ./grammar { english }

const vocabulary: List<Word> = [
  :noun(:baker),
  :noun(:moon),
  :verb(:bring),
  :number(:two),
  :number(:three),
  :color(:red),
  :ending(:all_nouns),
]

fn language_from(seed: Int) -> Language {
  var rng = random.new(seed)
  Language {
    grammar: Grammar { ..english, order: :goods_verb_who },
    idiom: :snowman,
    spellings: spelling.invent(vocabulary, :ending, edit rng),
  }
}

fn brought(goods: [Word]) -> List<Word> { goods + [:verb(:bring), :noun(:baker)] }

test "three moons are a snowman" {
  language = language_from(1)
  tiles = brought([:number(:three), :noun(:moon), :ending(:all_nouns)])
  expect language.hear(tiles).english() == "The baker brings a snowman."
  expect language.say(language.hear(tiles)) == tiles
}

test "any other moons are just moons" {
  language = language_from(1)
  expect language.hear(brought([:number(:two), :noun(:moon), :ending(:all_nouns)])).english()
    == "The baker brings two moons."
  expect language.hear(brought([:number(:three), :color(:red), :noun(:moon), :ending(:all_nouns)]))
      .english()
    == "The baker brings three red moons."
}

test "every word has its own spelling, and only endings have a hyphen" (seed: Int) {
  language = language_from(seed)
  expect Set.of(vocabulary.map(word => "{language.spell(word)}")).size == vocabulary.size
  expect vocabulary.all(word => language.spell(word).starts_with("-") == (word is :ending(_)))
  expect language.vocabulary().map(word => language.spell(word)).is_sorted()
}
