import ./player { Player, down }
import ./posting { Posting }
import ./puzzle { Seed }

test "a perfect shift can be played by keys alone" (posting: Posting, seed: Seed) {
  set_time_limit(120s)
  var officer = Player.new(posting, seed)
  officer.press("{down.repeat(officer.state.puzzle.idiom_example())}i\t")
  for _ in officer.state.puzzle.arrivals { officer.clear_arrival() }
  expect officer.sees("Ambassador at Large") and officer.sees("--seed")
}

test "the report counts first tries, links and hints, and reveals the language" {
  var officer = Player.new()
  officer.link(:number(:two), :number(:three))
  officer.go_to(:conjunction)
  officer.press("h\ta\rs\r")
  for _ in 1..6 { officer.clear_arrival() }
  expect officer.sees("5 of 6 cleared at the first try. 1 of 12 tiles linked rightly, with 1 hint.")
  expect officer.sees("✓and") and officer.sees("✗two") and officer.sees("didn't mark it")
  expect officer.sees("obdi-oo kipple, or \"three moons\", means a cheese.")
  expect officer.sees("The order is verb, subject, object. Numbers go after the noun.")
}

test "the last arrival is a reminder to mark the idiom" {
  var officer = Player.new()
  officer.press("\t")
  for _ in 1..6 { officer.clear_arrival() }
  expect officer.sees("●●●●●○") and officer.sees("mark the idiom")
}
