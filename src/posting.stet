// The three difficulties. Each says how large a language gets.

pub table Posting | title: Str | travelers: Size | marvels: Size | verbs: Size | colors: Size
    | examples: Size | rounds: Size {
  footbridge | "The Footbridge"     | 3 | 1 | 2 | 0 | 6 | 3
  harbor     | "The Harbor"         | 3 | 2 | 2 | 2 | 7 | 4
  terminal   | "The Grand Terminal" | 4 | 2 | 3 | 3 | 8 | 5
}

pub fn Posting.has_two_endings(self) -> Bool { self is not :footbridge }
pub fn Posting.has_negation(self) -> Bool { self is :terminal }

pub fn Posting.easier(self) -> Posting {
  if self is :terminal { :harbor } else { :footbridge }
}

pub fn Posting.harder(self) -> Posting {
  if self is :footbridge { :harbor } else { :terminal }
}
