// What happens in the customs hall because of each mix-up.
import ./idiom { Idiom }
import ./mixup { Mixup }
import ./statement { Phrase }
import ./words { Noun, Verb }

// Each of these has to read well after one of the thing, or several.
table havoc(noun: Noun) -> Str {
  :baker   => "There is flour on everything."
  :king    => "Everyone has to kneel, which slows the queue."
  :pirate  => "The petty cash is now buried somewhere."
  :poet    => "The forms have begun to rhyme."
  :spy     => "Your stapler is now a camera."
  :witch   => "The chief inspector is, for the moment, a newt."
  :cat     => "Everything on your desk is pushed slowly off it."
  :goat    => "Your best rubber stamp is eaten."
  :goose   => "The staff are besieged in the tea room."
  :snail   => "Unloading should be finished by spring."
  :clock   => "Five o'clock strikes early, and the porters go home."
  :drum    => "Nobody can hear the announcements."
  :hat     => "The sniffer dog has never looked so smart."
  :teapot  => "All work stops for tea."
  :cloud   => "It is now raining in the baggage hall."
  :dragon  => "The No Smoking sign is on fire."
  :moon    => "The tide comes in through the duty-free shop."
  :volcano => "Lane two is closed for lava."
  :whale   => "The luggage carousel will never turn again."
  :bicycle => "The chief inspector wobbles past, ringing the bell."
  :cheese  => "The sniffer dog has to go and lie down."
  :curry   => "The sprinklers come on."
  :pancake => "Something is stuck to the ceiling."
  :pillow  => "The night shift starts early."
  :snowman => "By noon there is only a puddle to declare."
  :sofa    => "The door is blocked, whichever way you turn things."
  :stove   => "The evidence locker is now at gas mark six."
  :toddler => "Every passport has been colored in."
  :tuba    => "Your every step now has a comic soundtrack."
  :mystery => "You've hit on the idiom, which the casebook has yet to explain."
}

table misunderstanding(verb: Verb) -> Str {
  :bring => "It goes down as \"bring\", so import duty is charged, twice."
  :hide  => "It goes down as \"hide\". Sirens sound, and somebody's socks are searched."
  :sell  => "It goes down as \"sell\". An auction breaks out, and you nod at a bad moment."
  :want  => "It goes down as \"want\". The staff are touched, and start a collection."
}

pub fn tell(what: Mixup, saying: Idiom) -> Text {
  match what {
    :missing_ending(noun) => "There's a number, but no plural ending right after the noun. The clerk finds just one {noun.name}, and keeps counting it."
    :wrong_ending(noun) if noun.is_alive =>
      "The {noun.plural} have the ending for things. They are stacked on a shelf, and object."
    :wrong_ending(noun) => "The {noun.plural} have the ending for living things. A vet is sent for, and can find no pulse."
    :out_of_order => "You have all the right tiles, but not in the right order. The queue takes it for poetry, and applauds."
    :gibberish => "There is a long silence. Somebody brings you a glass of water and a phrase book."
    :swapped(goods, who) => "Passport control warmly welcomes the {who.bare()}. The porters weigh the {goods.bare()}, and stick on a label that says THIS WAY UP."
    :wrong_traveler(meant, said) if meant.noun == said.noun => "The visa is made out to {said.english()}. The guard sees {meant.english()}, and suspects a disguise."
    :wrong_traveler(meant, said) => "The visa goes to {said.english()}, which leaves the {meant.bare()} to live in the waiting room. {havoc(said.noun)}"
    :wrong_verb(verb) => misunderstanding(verb)
    :denied => "You've added a \"not\". The whole affair is now officially not happening, and everyone has to walk around it."
    :not_denied => "You've lost the \"not\", which turns a firm denial into a signed confession."
    :put_in_past => "You've put it in the past tense. The form is filed under History, and the traveler is moved to the museum."
    :put_in_present =>
      "You've lost the past tense. The guards rush out to watch it happen, and are a week late."
    :taken_literally => "You take the phrase at its word, so {literal_delivery(saying)}"
    :only_taken_literally => "Word for word it's perfect, so {literal_delivery(saying)}"
    :accidental_idiom => "The porters wheel in {saying.meaning().english()}, which is what {saying.literal().english()} means in these parts. {havoc(saying.sense)}"
    :unwanted(said) => "The porters wheel in {said.english()}, as ordered. {havoc(said.noun)}"
    :left_out(meant) => "The form says nothing of the {meant.bare()}, now at large in Lost Property. {havoc(meant.noun)}"
    :miscounted(meant, said) => "The form says {colorless(said)}, and the auditor was expecting {colorless(meant)}. Nobody may leave until it adds up."
    :miscolored(said) => repainting(said)
  }
}

fn literal_delivery(saying: Idiom) -> Text {
  "the porters wheel in {saying.literal().english()}. {havoc(saying.noun)} The traveler looks on, holding {saying.meaning().english()}."
}

fn colorless(goods: [Phrase]) -> Text {
  goods.map(phrase => Phrase { ..phrase, color: none }.english()).join(" and ")
}

fn repainting(said: Phrase) -> Text {
  goods = Phrase { ..said, color: none }.bare()
  if said.color is some(color) {
    "A form can't be wrong, so an intern is sent to paint the {goods} {color.name}."
  } else {
    "The form gives no color, so an intern is sent to scrub it off the {goods}."
  }
}

test "taking the idiom literally imports three moons" {
  expect tell(:only_taken_literally, :snowman)
    == "Word for word it's perfect, so the porters wheel in three moons. The tide comes in through the duty-free shop. The traveler looks on, holding a snowman."
}

test "a wrong ending treats the living as things, and things as living" {
  expect tell(:wrong_ending(:goose), :snowman).contains("stacked on a shelf")
  expect tell(:wrong_ending(:hat), :snowman).contains("can find no pulse")
}

test "a story keeps what was said apart from what was meant" {
  goat = Phrase { noun: :goat }
  hats = Phrase { noun: :hat, amount: :exactly(:two), color: :red }
  (what, expected) = each(
    (Mixup.swapped(goat, hats), "welcomes the two red hats. The porters weigh the goat,"),
    (Mixup.wrong_traveler(goat, hats), "goes to two red hats, which leaves the goat to"),
    (
      Mixup.wrong_traveler(goat, Phrase { ..goat, amount: :several }),
      "to goats. The guard sees a goat,",
    ),
    (Mixup.wrong_verb(:sell), "goes down as \"sell\""),
    (Mixup.denied, "added a \"not\""),
    (Mixup.not_denied, "lost the \"not\""),
    (Mixup.put_in_past, "put it in the past tense"),
    (Mixup.put_in_present, "lost the past tense"),
    (Mixup.accidental_idiom, "wheel in a snowman, which is what three moons means"),
    (Mixup.unwanted(hats), "wheel in two red hats, as ordered"),
    (Mixup.left_out(hats), "says nothing of the two red hats"),
    (
      Mixup.miscounted([Phrase { noun: :hat }], [hats]),
      "says two hats, and the auditor was expecting a hat.",
    ),
    (Mixup.miscounted([goat], [goat, goat]), "says a goat and a goat, and the auditor"),
    (Mixup.miscolored(hats), "paint the two hats red."),
    (Mixup.miscolored(Phrase { ..hats, color: none }), "scrub it off the two hats."),
  )

  expect tell(what, :snowman).contains(expected)
}
