// The player's way through the queue of arrivals.
import ./arrivals { Arrival }
import ./judge { Verdict }
import ./puzzle { Puzzle }
import ./rack { Rack }
import ./words { Word }

pub type Stamp = first_try | corrected | given_up
pub type Phase = building | judged(Verdict) | shown_answer

// There's a stamp for each arrival that has left.
pub type Desk {
  pub readonly stamps: List<Stamp> = [],
  pub readonly phase: Phase = :building,
  pub answer: Rack = Rack.new(),
  has_erred: Bool = false,
}

pub fn Desk.new() -> Desk { Desk {} }

// It's none once the queue is empty.
pub fn Desk.arrival(self, game: Puzzle) -> Arrival? { game.arrivals.get(@stamps.size) }

// An empty answer isn't handed in, so a stray Enter costs nothing.
pub fn Desk.hand_in(edit self, game: Puzzle) {
  current = @arrival(game) else return
  if @phase is not :building or @answer.tiles.is_empty() { return }
  verdict = judge.judge(game.language, current, @answer.tiles)
  if not verdict.is_right { @has_erred = true }
  @phase = :judged(verdict)
}

pub fn Desk.give_up(edit self) {
  if @phase is :judged(verdict) and not verdict.is_right { @phase = :shown_answer }
}

// Goes back to a wrong answer to mend it, and otherwise calls the next arrival.
pub fn Desk.go_on(edit self) {
  match @phase {
    :building => {}
    :judged(verdict) if not verdict.is_right => @phase = :building
    :judged(_) => @call_next(if @has_erred { :corrected } else { :first_try })
    :shown_answer => @call_next(:given_up)
  }
}

fn Desk.call_next(edit self, stamp: Stamp) { self = Desk { stamps: @stamps + [stamp] } }

// Returns the tiles that an answer can be made from. They're the same for every arrival in one
// direction, so they say nothing about the answer.
pub fn tray(game: Puzzle, current: Arrival) -> List<Word> {
  if current.direction is :into_foreign { return game.language.vocabulary() }
  var tiles =
    game.meanings().map(word => if word is :ending(_) { Word.ending(:all_nouns) } else { word })
  tiles.dedup()
  tiles
}
