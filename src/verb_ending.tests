// The "-s" of "sells" in an English answer, as the player sees it.
import ./linguist
import ./newcomer { Outcome, hand_in }
import ./player { Player, large }
import ./posting { Posting }
import ./puzzle { Seed }

test "a right answer is cleared with -s on its verb" {
  var officer = Player.at_desk(:footbridge, 2, large)
  expect hand_in(edit officer, "king sell -s goose") == Outcome {
    is_cleared: true,
    translated_back: "grumov skarov vekek",
    glosses: ["skarov", "grumov", "(none)", "vekek"],
    stories: [],
  }

  expect officer.look().faces() == ["king", "sell", "-s", "goose"]
  officer.press("\r")
  expect officer.sees("●○○○○○")
}

test "a right answer doesn't need -s on its verb" {
  var officer = Player.at_desk(:footbridge, 2, large)
  expect hand_in(edit officer, "king sell goose").is_cleared
}

test "a wrong answer with -s on its verb is told just what else is wrong" {
  var officer = Player.at_desk(:footbridge, 2, large)
  brought = hand_in(edit officer, "king bring -s goose")
  expect not brought.is_cleared and brought.translated_back == "hobek skarov vekek"
  expect brought.stories.size == 1 and brought.stories[0].starts_with("It goes down as \"bring\"")

  officer = Player.at_desk(:footbridge, 2, large, arrival: 3)
  literal = hand_in(edit officer, "spy bring -s three moon -s")
  expect not literal.is_cleared and literal.stories[0].starts_with("Word for word it's perfect")
}

test "a verb's -s doesn't stand in for a noun's" {
  var officer = Player.at_desk(:footbridge, 2, large, arrival: 3)
  outcome = hand_in(edit officer, "spy bring -s three moon")
  expect outcome.stories[0].starts_with("There's a number, but no plural ending")
  officer.start_again()
  expect outcome.translated_back == hand_in(edit officer, "spy bring three moon").translated_back
}

test "any other -s on a verb leaves the row no sentence" {
  (posting, seed, arrival, row) = each(
    (Posting.footbridge, 2, 1, "king sell -s -s goose"),
    (Posting.harbor, 29, 5, "witch -s sell -s three green volcano -s"),
    (Posting.terminal, 7, 5, "baker not hide -s goose -s and dragon"),
    (Posting.ferry, 7, 11, "pirate hide -ed -s tuba and hat"),
    (Posting.ferry, 7, 11, "pirate hide -s -ed tuba and hat"),
  )

  var officer = Player.at_desk(posting, seed, large, arrival)
  outcome = hand_in(edit officer, row)
  expect not outcome.is_cleared and not outcome.glosses.has("(none)")
  expect outcome.translated_back == "{outcome.glosses.join(" ")} (not a sentence)"
}

// An "-s" is tried after the verb of the right answer, and of that answer with a tile dropped,
// changed or added.
test "a verb's -s changes nothing where English has it, and is no sentence anywhere else" (
  posting: Posting,
  seed: Seed,
  round: u8,
  place: u8,
  choice: u8,
) {
  set_time_limit(120s)
  officer = Player.at_desk(posting, seed, large, 2 * Int(round) % posting.total().arrivals + 1)
  tray = officer.state.puzzle.tray_by(officer.state.boat(), officer.arrival().direction)
  right = officer.model_answer()
  (at, other) = (place % right.size, tray[choice % tray.size])
  for plain in [
    right,
    right[..at] + right[at + 1..],
    right[..at] + [other] + right[at + 1..],
    right[..at] + [other] + right[at..],
  ] {
    end = (plain.find_where(tile => tile is :verb(_)) else continue) + 1
    row = plain[..end] + [Word.ending(:all_nouns)] + plain[end..]
    var with_ending = copy officer, without = copy officer
    outcome = hand_in(edit with_ending, officer.faces_of(row))
    if linguist.verb_ending(row) == end {
      var expected = hand_in(edit without, officer.faces_of(plain))
      expected.glosses.insert(end, "(none)")
      expect outcome == expected
    } else {
      expect not outcome.is_cleared and not outcome.glosses.has("(none)")
      expect outcome.translated_back == "{outcome.glosses.join(" ")} (not a sentence)"
    }
  }
}
