// The phrases that can't be taken literally. A language has one of them.
import ./statement { Phrase, Statement }
import ./words { Color, Noun, Number }

pub table Idiom | number: Number | noun: Noun | sense: Noun | origin: Str {
  snowman       | :three         | :moon      | :snowman    | "It's three pale globes, one on top of another."
  pancake       | :three         | :moon      | :pancake    | "It's full in the pan, half when folded, and then gone."
  cheese        | :three         | :moon      | :cheese     | "That's how long a good one takes to ripen."
  bicycle       | :two           | :moon      | :bicycle    | "The first one ever seen there was going past at night."
  pillow        | :two           | :cloud     | :pillow     | "There's one for each side of your head."
  curry         | :two           | :volcano   | :curry      | "One erupts at dinner, and the other one later."
  toddler       | :three         | :volcano   | :toddler    | "Parents there consider it an understatement."
  stove         | :two           | :dragon    | :stove      | "One does the cooking, and the other does the smoking."
  sofa          | :two           | :whale     | :sofa       | "Anyone who has carried one upstairs will understand."
  tuba          | :three         | :whale     | :tuba       | "The whales are said to find it hurtful."
}

// What the idiom's words say, such as three moons.
pub fn Idiom.literal(self) -> Phrase { Phrase { noun: @noun, amount: :exactly(@number) } }

// The idiom's words with a color, such as three red moons, which are meant literally.
pub fn Idiom.in_color(self, color: Color) -> Phrase { Phrase { ..@literal(), color } }

// What the idiom means, such as a snowman.
pub fn Idiom.meaning(self) -> Phrase { Phrase { noun: @sense } }

// Rewords a statement as a native speaker would put it.
pub fn Idiom.apply(self, statement: Statement) -> Statement {
  statement.replacing(@meaning(), @literal())
}

// Returns what a native speaker means by these words.
pub fn Idiom.resolve(self, statement: Statement) -> Statement {
  statement.replacing(@literal(), @meaning())
}

test "an idiom's words are plain, and its meaning has no word of its own" {
  idiom = each(Idiom.all)
  expect idiom.noun.sort == :marvel and idiom.sense.sort == :figurative
}
