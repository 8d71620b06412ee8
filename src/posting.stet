// The four difficulties: what each one brings, and on which boat.

// A posting has a manifest for each of its boats. The player only hears of boats at the ferry,
// since the others have just one.
pub table Posting | title: Str           | manifests: [Manifest] {
  footbridge      | "The Footbridge"     | [:footbridge]
  harbor          | "The Harbor"         | [:harbor]
  terminal        | "The Grand Terminal" | [:terminal]
  ferry           | "The Night Ferry"    | [:ferry_first, :ferry_second, :ferry_third]
}

pub fn Posting.has_two_endings(self) -> Bool { self is not :footbridge }
pub fn Posting.has_decoy(self) -> Bool { self is :ferry }

// All that has come once a boat is in, counting what came before it. The idiom isn't here, since
// it can be on any boat.
pub table Manifest | examples: Size | arrivals: Size | travelers: Size | goods: Size | verbs: Size
    | colors: Size | has_negation: Bool | has_past: Bool {
  footbridge   | 6  | 6  | 3 | 3 | 2 | 0 | false | false
  harbor       | 7  | 8  | 3 | 4 | 2 | 2 | false | false
  terminal     | 8  | 10 | 4 | 4 | 3 | 3 | true  | false
  ferry_first  | 6  | 4  | 2 | 4 | 2 | 0 | false | false
  ferry_second | 10 | 8  | 2 | 5 | 2 | 2 | true  | false
  ferry_third  | 14 | 12 | 4 | 5 | 3 | 2 | true  | true
}

pub type Boat = first | second | third

pub fn Boat.is_in_by(self, latest: Boat) -> Bool { Int(self) <= Int(latest) }

pub fn Posting.easier(self) -> Posting { Posting.all.get(Int(self) - 1) else self }

pub fn Posting.harder(self) -> Posting { Posting.all.get(Int(self) + 1) else self }

pub fn Posting.boats(self) -> [Boat] { Boat.all[..@manifests.size] }

// Returns all that a shift brings.
pub fn Posting.total(self) -> Manifest { @manifests[@manifests.size - 1] }

// Returns what has come once this boat is in. A boat that the posting hasn't got adds nothing.
pub fn Posting.by(self, boat: Boat) -> Manifest { @manifests.get(Int(boat)) else @total() }

// Returns how many examples came on earlier boats.
pub fn Posting.examples_before(self, boat: Boat) -> Size {
  previous = Boat.all.get(Int(boat) - 1) else return 0
  @by(previous).examples
}

// Returns the latest boat that's in, once so many arrivals have left.
pub fn Posting.boat_after(self, served: Size) -> Boat {
  claim Int(result) == if self is :ferry { min(served / 4, 2) } else { 0 }

  Boat.all[@manifests.find_where(so_far => served < so_far.arrivals) else @manifests.size - 1]
}
