// The four difficulties. Each says how large a language gets.

pub table Posting | title: Str | travelers: Size | marvels: Size | verbs: Size | colors: Size
    | examples: Size | rounds: Size {
  footbridge | "The Footbridge"     | 3 | 1 | 2 | 0 | 6  | 3
  harbor     | "The Harbor"         | 3 | 2 | 2 | 2 | 7  | 4
  terminal   | "The Grand Terminal" | 4 | 2 | 3 | 3 | 8  | 5
  ferry      | "The Night Ferry"    | 4 | 3 | 3 | 2 | 14 | 6
}

pub fn Posting.has_two_endings(self) -> Bool { self is not :footbridge }
pub fn Posting.has_negation(self) -> Bool { self is :terminal | :ferry }
pub fn Posting.has_past(self) -> Bool { self is :ferry }
pub fn Posting.has_decoy(self) -> Bool { self is :ferry }

pub fn Posting.easier(self) -> Posting { Posting.all.get(Int(self) - 1) else self }

pub fn Posting.harder(self) -> Posting { Posting.all.get(Int(self) + 1) else self }

// The Night Ferry's boats, with how many examples and arrivals have come once each is in. At the
// other postings, everything comes on the first.
pub table Boat | examples: Size | arrivals: Size {
  first        | 6              | 4
  second       | 10             | 8
  third        | 14             | 12
}

pub fn Boat.is_in_by(self, latest: Boat) -> Bool { Int(self) <= Int(latest) }

// Returns the latest boat that's in, once so many arrivals have left.
pub fn Posting.boat_after(self, served: Size) -> Boat {
  claim Int(result) == if self is :ferry { min(served / 4, 2) } else { 0 }

  if self is not :ferry or served < Boat.first.arrivals { return :first }
  if served < Boat.second.arrivals { :second } else { :third }
}

// Returns how many arrivals have come once this boat is in.
pub fn Posting.arrivals_by(self, boat: Boat) -> Size {
  if self is :ferry { boat.arrivals } else { 2 * @rounds }
}
