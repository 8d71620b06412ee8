// Chooses the travelers that the player is tested on.
import random { Rng }
import ./cast { Cast }
import ./statement { Phrase, Statement }

pub type Direction = into_english | into_foreign
pub data Arrival { direction: Direction, statement: Statement }

type Challenge =
  | warm_up
  | idiomatic
  | near_miss  // the idiom's noun, meant literally
  | pair
  | colorful
  | turned_around  // the animal declares a traveler
  | denial
  | past
  | idiom_and_more
  | decoy

// A posting with n rounds has the first n of each list.
const into_english: [Challenge] = [:warm_up, :idiomatic, :near_miss, :turned_around, :denial]
const into_foreign: [Challenge] = [:warm_up, :idiomatic, :pair, :colorful, :denial]

const ferry_english: [Challenge] = [:warm_up, :idiom_and_more, :near_miss, :pair, :denial, :past]
const ferry_foreign: [Challenge] = [:warm_up, :idiomatic, :decoy, :colorful, :denial, :past]

fn draw(cast: Cast, challenge: Challenge, edit rng: Rng) -> Statement {
  if challenge is :idiomatic { return cast.draw_idiomatic(edit rng) }
  if challenge is :idiom_and_more { return cast.draw_idiom_and_more(edit rng) }
  if challenge is :decoy {
    return cast.draw_about(cast.decoy?.meaning() else panic("the ferry has a decoy"), edit rng)
  }

  drawn = cast.draw_literal(edit rng)
  if challenge is not :turned_around { return drawn }
  Statement { ..drawn, who: Phrase { noun: cast.animal }, goods: drawn.who, more_goods: none }
}

fn suits(cast: Cast, challenge: Challenge, statement: Statement) -> Bool {
  goods = statement.goods
  match challenge {
    :warm_up => cast.language.say(statement).size <= 4
    :near_miss => goods.noun == cast.language.idiom.noun and goods.amount is :exactly(_)
    :pair => statement.more_goods is not none
    :colorful => goods.color is not none and goods.amount is :exactly(_)
    :denial => statement.is_denied
    :past => statement.is_past
    :idiomatic | :turned_around | :idiom_and_more | :decoy => true
  }
}

fn in_playing_order(challenges: [Challenge], edit rng: Rng) -> List<Challenge> {
  var order = copy challenges
  rng.shuffle(edit order[1..])
  order
}

// Returns arrivals that take turns in direction. None repeats an example or an earlier arrival, or
// the player could just copy it.
pub fn choose(cast: Cast, examples: [Statement], edit rng: Rng) -> List<Arrival> {
  rounds = cast.posting.rounds
  heard = in_playing_order(
    if cast.posting is :ferry { ferry_english } else { into_english[..rounds] },
    edit rng,
  )
  spoken = in_playing_order(
    if cast.posting is :ferry { ferry_foreign } else { into_foreign[..rounds] },
    edit rng,
  )

  var arrivals = List<Arrival>(), seen = copy examples
  for round in 0..rounds {
    for (direction, challenge) in [
      (Direction.into_english, heard[round]),
      (Direction.into_foreign, spoken[round]),
    ] {
      statement = draw_new(cast, challenge, seen, edit rng)
      seen.push(statement)
      arrivals.push(Arrival { direction, statement })
    }
  }

  arrivals
}

fn draw_new(cast: Cast, challenge: Challenge, seen: [Statement], edit rng: Rng) -> Statement {
  loop {
    drawn = draw(cast, challenge, edit rng)
    if suits(cast, challenge, drawn) and not seen.any(other => other.means_same(drawn)) {
      return drawn
    }
  }
}
