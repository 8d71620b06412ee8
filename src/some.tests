// The "some" that keeps a color to its own goods, as the player sees it.
import ./linguist
import ./newcomer
import ./player { Player, large }
import ./statement { Amount, Phrase, Statement }
import ./words { Color, Noun }

const note = "The baker brings gold goats and some whales."

test "a note says some whales, and they have no tile for it" {
  var officer = Player.at_desk(:harbor, 29, large, arrival: 4)
  expect officer.sees(note)
  outcome = newcomer.hand_in(edit officer, "susil syveth maeveth shaveth -yn nylis aewen -yn")
  expect outcome.is_cleared and outcome.translated_back == note
}

test "gold whales are still a mix-up" {
  var officer = Player.at_desk(:harbor, 29, large, arrival: 4)
  outcome =
    newcomer.hand_in(edit officer, "susil syveth maeveth shaveth -yn nylis maeveth aewen -yn")
  expect not outcome.is_cleared
  expect outcome.translated_back == "The baker brings gold goats and gold whales."
}

test "the answer that's shown on giving up is translated back with its some" {
  var officer = Player.at_desk(:harbor, 29, large, arrival: 4)
  officer.press("a\rs")
  expect officer.look().faces().join(" ") == "susil syveth maeveth shaveth -yn nylis aewen -yn"
  expect officer.sees("Translated back: {note}")
}

test "an example has some after a plural with a color, and keeps its tiles" {
  var officer = Player.new(:harbor, 22)
  example = newcomer.read_casebook(edit officer)[6]
  expect example.faces.join(" ") == "nibzy -ee jubwa yabdi zumwa -ap pimbo pumple"
  expect example.english == "The poet brings red hats and some whales."
}

test "an example has no some after one thing with a color" {
  var officer = Player.new(:harbor, 5)
  expect newcomer.read_casebook(edit officer)[6].english
    == "The bakers bring a gold cat and clouds."
}

const amounts: [Amount] = [:one, :several, :exactly(:two), :exactly(:three)]

fn every_form(noun: Noun, color: Color) -> List<Phrase> {
  amounts.flat_map(amount => [Phrase { noun, amount }, Phrase { noun, amount, color }])
}

test "English reads as it was meant, and only has some where it otherwise wouldn't" (
  shape: Statement,
  nouns: (Noun, Noun),
  colors: (Color, Color),
) {
  for goods in every_form(nouns.0, colors.0) {
    for more_goods in every_form(nouns.1, colors.1) {
      meant = Statement { ..shape, goods, more_goods }
      printed = meant.english()
      expect linguist.understand(printed) == meant
      if printed.contains(" some ") {
        expect linguist.understand(printed.replace(" some ", " ")) != meant
      }
    }
  }
}
