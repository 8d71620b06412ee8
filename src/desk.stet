// The player's way through the queue of arrivals.
import ./arrivals { Arrival }
import ./judge { Verdict }
import ./posting { Boat, Posting }
import ./puzzle { Puzzle }
import ./puzzle_spec { shows_all }
import ./rack { Rack }

pub type Stamp = first_try | corrected | given_up

// A row that a verdict has brought back is `paused`, and can't be handed in until the player goes
// on with it.
pub type Phase = building | paused | judged(Verdict) | shown_answer

// An arrival is known by its position in the puzzle. `order` has those that have left, each with a
// stamp in the same place, and then the one at the desk and the rest of the queue.
pub type Desk {
  pub readonly posting: Posting,
  pub readonly order: List<Size>,
  pub readonly stamps: List<Stamp> = [],
  pub readonly phase: Phase = :building,
  answers: List<Rack>,          // by position, so that a row stays with its arrival
  mixed_up: Set<Size> = Set(),  // the arrivals that have had a wrong answer
}
  // Every arrival has just one turn to leave, and so gets just one stamp.
  claim @order.size == @posting.total().arrivals
    and is_permutation(@order, range_list(0, @order.size))
  claim @stamps.size < @order.size or (@stamps.size == @order.size and @phase is :building)

  // Each has that turn while their own boat is the latest.
  claim every turn, at in @order {
    at < @order.size and @posting.boat_after(at) == @posting.boat_after(turn)
  }

  // Nobody gets past a wrong answer without its being held against them.
  claim if @phase is :judged(verdict) { verdict.is_right or @mixed_up.has(@order[@stamps.size]) }
  claim if @phase is :shown_answer { @mixed_up.has(@order[@stamps.size]) }

  // Of those who have left, just the ones with no mix-up of their own have a first try.
  claim every turn, stamp in @stamps { (stamp is :first_try) != @mixed_up.has(@order[turn]) }

pub fn Desk.new(posting: Posting) -> Desk {
  // Arrivals start in the puzzle's order, with empty rows and nothing held against them.
  claim result.posting == posting and every turn, at in result.order { at == turn }
  claim result.stamps.is_empty() and result.mixed_up.is_empty()
  claim every row in result.answers { row == Rack.new() }

  count = posting.total().arrivals
  Desk { posting, order: List.filled_by(count, at => at), answers: List.filled(count, Rack.new()) }
}

// It's none once the queue is empty.
pub fn Desk.arrival(self, game: Puzzle) -> Arrival? { game.arrivals[try @order.get(@stamps.size)] }

// These three are about the arrival at the desk, so there has to be one.
pub fn Desk.position(self) -> Size { @order[@stamps.size] }
pub fn Desk.answer(self) -> edit Rack { @answers[@position()] }
fn Desk.has_erred(self) -> Bool { @mixed_up.has(@position()) }

// Returns the latest boat that's in.
pub fn Desk.boat(self) -> Boat { @posting.boat_after(@stamps.size) }

// Says that the queue is of this puzzle's arrivals, with none left out.
pub spec fn Desk.serves(self, game: Puzzle) -> Bool {
  @posting == game.posting and @order.size == game.arrivals.size
}

// Each of a shift's arrivals needs only words that are in the casebook while it's at the desk.
pub proof fn no_arrival_is_early(counter: Desk, game: Puzzle) {
  claim if counter.serves(game) and counter.arrival(game) is some(due) {
    shows_all(game.language, game.examples_by(counter.boat()), due.statement)
  }
}

// Nobody is waiting until their boat is in, since the casebook doesn't have their words yet.
fn Desk.end_of_queue(self) -> Size { @posting.by(@boat()).arrivals }

pub fn Desk.can_send_back(self) -> Bool {
  @phase is :building | :paused and @stamps.size + 1 < @end_of_queue()
}

// Sends the arrival at the desk behind everyone who's waiting.
pub fn Desk.send_back(edit self) {
  // The queue ends with the shift, or at the ferry with this boat's four.
  spec turn = (old @stamps).size
  spec end = if old @posting is :ferry { min(turn / 4 * 4 + 4, 12) } else { (old @order).size }
  spec before = old @order
  spec is_sent = old @phase is :building | :paused and turn + 1 < end
  claim @order
    == if is_sent {
      before[..turn] + before[turn + 1..end] + [before[turn]] + before[end..]
    } else {
      before
    }

  // No row, mix-up or stamp changes, and whoever steps up isn't paused.
  claim self
    == Desk { ..old self, order: @order, phase: if is_sent { :building } else { old @phase } }

  if not @can_send_back() { return }
  @order[@stamps.size..@end_of_queue()].rotate_left(1)
  @phase = :building
}

// Ends a pause, as "Space go on" offers.
pub fn Desk.go_on(edit self) {
  claim self == if old @phase is :paused { Desk { ..old self, phase: :building } } else { old self }

  if @phase is :paused { @phase = :building }
}

// An empty answer isn't handed in, so a stray Enter costs nothing.
pub fn Desk.hand_in(edit self, game: Puzzle) {
  // The verdict is of the row on the rack and the arrival at the desk, and of nothing else.
  claim if old @phase is :building
      and @arrival(game) is some(due)
      and not @answer().tiles.is_empty() {
    @phase is :judged(given)
      and given == judge.judge(game.language, due, @answer().tiles)
      and every at: Size {
        @mixed_up.has(at) == ((old @mixed_up).has(at) or (at == @position() and not given.is_right))
      }
  } else {
    self == old self
  }

  claim self == Desk { ..old self, phase: @phase, mixed_up: @mixed_up }

  current = @arrival(game) else return
  if @phase is not :building or @answer().tiles.is_empty() { return }
  verdict = judge.judge(game.language, current, @answer().tiles)
  if not verdict.is_right { @mixed_up.add(@position()) }
  @phase = :judged(verdict)
}

pub fn Desk.give_up(edit self) {
  // The answer can always be had after a mix-up, and at no other time.
  claim if old @phase is :judged(given) and not given.is_right {
    self == Desk { ..old self, phase: :shown_answer }
  } else {
    self == old self
  }

  if @phase is :judged(verdict) and not verdict.is_right { @phase = :shown_answer }
}

// Goes back to a wrong answer to mend it, and otherwise calls the next arrival.
pub fn Desk.leave_verdict(edit self) {
  // An arrival only leaves once it's been answered rightly or given up, and its stamp says which.
  claim match old @phase {
    :building | :paused => @stamps == old @stamps
    :shown_answer => @stamps == old @stamps + [:given_up]
    :judged(given) if given.is_right =>
      @stamps == old @stamps + [if old @has_erred() { :corrected } else { :first_try }]
    :judged(_) => @stamps == old @stamps and @has_erred()
  }

  // Only another traveler's row is paused, and only if it isn't empty.
  claim @phase is :building | :paused
  claim (@phase is :paused)
    == (old @phase is :paused
      or ((old @stamps).size < @stamps.size < @order.size and not @answer().tiles.is_empty()))

  claim self == Desk { ..old self, phase: @phase, stamps: @stamps }

  stamp: Stamp = match @phase {
    :building | :paused => return
    :judged(verdict) if not verdict.is_right => {
      @phase = :building
      return
    }
    :judged(_) => if @has_erred() { :corrected } else { :first_try }
    :shown_answer => :given_up
  }

  @stamps.push(stamp)
  has_row = @order.get(@stamps.size) is some(next) and not @answers[next].tiles.is_empty()
  @phase = if has_row { :paused } else { :building }
}

// Once Enter has called another traveler, pressing it again changes nothing. So however often it's
// pressed at a verdict, it never hands in their row. Nothing calls this. It's here for its claim,
// and is a function because a claim can't make calls that edit the desk.
pub fn stops_at_next_traveler(take counter: Desk, game: Puzzle) -> Bool {
  claim result

  served = counter.stamps.size
  counter.leave_verdict()
  called = copy counter
  counter.hand_in(game)
  called.stamps.size == served or counter == called
}
