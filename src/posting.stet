// The four difficulties. Each says how large a language gets.

pub table Posting | title: Str | travelers: Size | marvels: Size | verbs: Size | colors: Size
    | examples: Size | rounds: Size {
  footbridge | "The Footbridge"     | 3 | 1 | 2 | 0 | 6  | 3
  harbor     | "The Harbor"         | 3 | 2 | 2 | 2 | 7  | 4
  terminal   | "The Grand Terminal" | 4 | 2 | 3 | 3 | 8  | 5
  ferry      | "The Night Ferry"    | 4 | 3 | 3 | 2 | 14 | 6
}

pub fn Posting.has_two_endings(self) -> Bool { self is not :footbridge }
pub fn Posting.has_negation(self) -> Bool { self is :terminal | :ferry }
pub fn Posting.has_past(self) -> Bool { self is :ferry }
pub fn Posting.has_decoy(self) -> Bool { self is :ferry }

pub fn Posting.easier(self) -> Posting { Posting.all.get(Int(self) - 1) else self }

pub fn Posting.harder(self) -> Posting { Posting.all.get(Int(self) + 1) else self }
