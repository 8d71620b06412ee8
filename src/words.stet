// Everything that a tile can mean. A language gives each of these a spelling of its own.

// A `figurative` noun is one that idioms stand for. It only has a foreign word if it's a decoy.
// The `stand_in` has no tile. It's what a verdict calls the meaning of an idiom that's still to
// come.
pub type Sort = traveler | cargo | marvel | figurative | stand_in

pub table Noun | plural: Str | sort: Sort  | is_alive: Bool {
  baker        | "bakers"    | :traveler   | true
  king         | "kings"     | :traveler   | true
  pirate       | "pirates"   | :traveler   | true
  poet         | "poets"     | :traveler   | true
  spy          | "spies"     | :traveler   | true
  witch        | "witches"   | :traveler   | true
  cat          | "cats"      | :cargo      | true
  goat         | "goats"     | :cargo      | true
  goose        | "geese"     | :cargo      | true
  snail        | "snails"    | :cargo      | true
  clock        | "clocks"    | :cargo      | false
  drum         | "drums"     | :cargo      | false
  hat          | "hats"      | :cargo      | false
  teapot       | "teapots"   | :cargo      | false
  cloud        | "clouds"    | :marvel     | false
  dragon       | "dragons"   | :marvel     | true
  moon         | "moons"     | :marvel     | false
  volcano      | "volcanoes" | :marvel     | false
  whale        | "whales"    | :marvel     | true
  bicycle      | "bicycles"  | :figurative | false
  cheese       | "cheeses"   | :figurative | false
  curry        | "curries"   | :figurative | false
  pancake      | "pancakes"  | :figurative | false
  pillow       | "pillows"   | :figurative | false
  snowman      | "snowmen"   | :figurative | false
  sofa         | "sofas"     | :figurative | false
  stove        | "stoves"    | :figurative | false
  toddler      | "toddlers"  | :figurative | true
  tuba         | "tubas"     | :figurative | false
  mystery      | "mysteries" | :stand_in   | false
}

pub table Verb | past: Str {
  bring        | "brought"
  hide         | "hid"
  sell         | "sold"
  want         | "wanted"
}

pub type Color = blue | gold | green | red
pub type Number = two | three

// A language has either one plural ending for all nouns, or one each for what's alive and what
// isn't.
pub table Ending | label: Str {
  all_nouns      | "-s"
  living         | "-s alive"
  lifeless       | "-s thing"
}

pub type Word =
  | noun(Noun)
  | verb(Verb)
  | color(Color)
  | number(Number)
  | ending(Ending)
  | conjunction
  | negation
  | past

// Returns what's printed on the English tile.
pub fn Word.label(self) -> Text {
  match self {
    :noun(noun) => noun.name
    :verb(verb) => verb.name
    :color(color) => color.name
    :number(number) => number.name
    :ending(ending) => ending.label
    :conjunction => "and"
    :negation => "not"
    :past => "-ed"
  }
}

// Tiles are laid out in the order of these groups.
pub fn Word.group(self) -> Int {
  match self {
    :noun(noun) => if noun.sort is :traveler { 0 } else { 2 }
    :verb(_) => 1
    :color(_) => 3
    :number(_) => 4
    :ending(_) | :past => 5
    :conjunction | :negation => 6
  }
}

test "no two meanings have the same label" (a: Word, b: Word) {
  expect (a.label() == b.label()) == (a == b)
}

// The claims and the model player both take these from the table, so they'd share a slip in it.
test "the living nouns are the ones that a player would expect" {
  expect Noun.all.filter(noun => noun.is_alive).map(noun => noun.name).join(" ")
    == "baker king pirate poet spy witch cat goat goose snail dragon whale toddler"
}

test "a plural is its noun with an s, unless English has another" {
  expect Noun.all
      .filter(noun => noun.plural != "{noun.name}s")
      .map(noun => "{noun.name}:{noun.plural}")
      .join(" ")
    == "spy:spies witch:witches goose:geese volcano:volcanoes curry:curries snowman:snowmen mystery:mysteries"
}
