import ./words { Word }

fn Desk.submit(edit self, game: Puzzle, tiles: [Word]) {
  @go_on()
  @answer() = Rack.new()
  for tile in tiles { @answer().add(tile) }
  @hand_in(game)
}

test "a stamp says how the arrival was dealt with" {
  game = Puzzle.new(:footbridge, 1)
  var counter = Desk.new(:footbridge)
  counter.submit(game, judge.model_answer(game.language, game.arrivals[0]))
  counter.give_up()
  counter.leave_verdict()

  counter.submit(game, [:conjunction])
  counter.leave_verdict()
  expect counter.phase is :building and counter.answer().tiles == [:conjunction]
  counter.submit(game, judge.model_answer(game.language, game.arrivals[1]))
  counter.leave_verdict()

  counter.submit(game, [:conjunction])
  counter.give_up()
  counter.leave_verdict()
  expect counter.stamps == [:first_try, :corrected, :given_up] and counter.answer().tiles.is_empty()
}

test "an empty answer isn't judged" {
  var counter = Desk.new(:footbridge)
  counter.hand_in(Puzzle.new(:footbridge, 1))
  expect counter == Desk.new(:footbridge)
}

fn Desk.clear(edit self, game: Puzzle) {
  @submit(game, judge.model_answer(game.language, game.arrivals[@position()]))
  @leave_verdict()
}

test "a traveler who's sent back from the ferry's first boat returns before the second" {
  game = Puzzle.new(:ferry, 7)
  var counter = Desk.new(:ferry)
  counter.send_back()
  for _ in 0..3 { counter.clear(game) }
  expect counter.position() == 0 and counter.boat() is :first and not counter.can_send_back()
  counter.send_back()
  counter.clear(game)
  expect counter.order[..5] == [1, 2, 3, 0, 4] and counter.boat() is :second
}

type Move = send_back | lay_tile | move_caret | answer_wrongly | give_up | answer_rightly

// In this model of the queue, each traveler carries their own row and mix-up.
data Traveler { position: Size, row: Rack = Rack.new(), has_erred: Bool = false }

test "the desk matches a plain queue, however travelers are sent back" (
  posting: Posting,
  moves: List<Move>,
) {
  game = Puzzle.new(posting, 7)
  var counter = Desk.new(posting), stamps = List<Stamp>()
  var boats = List
    .filled_by(game.arrivals.size, position => Traveler { position })
    .chunks(if posting is :ferry { 4 } else { game.arrivals.size })
    .map(boat => copy boat)
  for move in moves + List.filled(game.arrivals.size, Move.answer_rightly) {
    edit queue = boats.first_where(boat => not boat.is_empty()) else break
    var first = queue.remove(0)
    expect counter.arrival(game) == game.arrivals[first.position] and counter.answer() == first.row
    expect counter.stamps == stamps and counter.can_send_back() == not queue.is_empty()
    match move {
      :send_back => {
        counter.send_back()
        queue.push(first)
      }
      :lay_tile => {
        counter.answer().add(:negation)
        first.row.add(:negation)
        queue.insert(0, first)
      }
      :move_caret => {
        counter.answer().move_left()
        first.row.move_left()
        queue.insert(0, first)
      }
      :answer_wrongly => {
        counter.submit(game, [:conjunction])
        counter.send_back()
        counter.leave_verdict()
        queue.insert(0, Traveler { ..first, row: counter.answer(), has_erred: true })
      }
      :give_up => {
        counter.submit(game, [:conjunction])
        counter.give_up()
        counter.send_back()
        counter.leave_verdict()
        stamps.push(:given_up)
      }
      :answer_rightly => {
        counter.clear(game)
        stamps.push(if first.has_erred { :corrected } else { :first_try })
      }
    }
  }

  expect counter.arrival(game) is none and counter.stamps == stamps
  expect stamps.size == game.arrivals.size
}
