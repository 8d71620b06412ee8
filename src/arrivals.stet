// Chooses the travelers that the player is tested on.
import random { Rng }
import ./cast { Cast }
import ./posting { Boat }
import ./statement { Phrase, Statement }

pub type Direction = into_english | into_foreign
pub data Arrival { direction: Direction, statement: Statement }

type Challenge =
  | warm_up
  | idiomatic
  | near_miss  // the idiom's noun, meant literally
  | pair
  | colorful
  | turned_around  // the animal declares a traveler
  | denial
  | idiom_and_more
  | decoy

// A round is one arrival in each direction. A posting with n rounds has the first n of each list.
const into_english: [Challenge] = [:warm_up, :idiomatic, :near_miss, :turned_around, :denial]
const into_foreign: [Challenge] = [:warm_up, :idiomatic, :pair, :colorful, :denial]

// The ferry has two rounds to a boat. The idiom's two challenges take the place of two of these.
const ferry_english: [Challenge] = [:warm_up, :turned_around, :colorful, :denial, :pair, :denial]
const ferry_foreign: [Challenge] = [:warm_up, :pair, :denial, :colorful, :turned_around, :pair]

data Task { challenge: Challenge, is_past: Bool = false }

fn draw(cast: Cast, challenge: Challenge, edit rng: Rng) -> Statement {
  if challenge is :idiomatic { return cast.draw_idiomatic(edit rng) }
  if challenge is :idiom_and_more { return cast.draw_idiom_and_more(edit rng) }
  if challenge is :decoy {
    return cast.draw_about(cast.decoy?.meaning() else panic("the ferry has a decoy"), edit rng)
  }

  drawn = cast.draw_literal(edit rng)
  if challenge is not :turned_around { return drawn }
  Statement { ..drawn, who: Phrase { noun: cast.animal }, goods: drawn.who, more_goods: none }
}

fn suits(cast: Cast, challenge: Challenge, statement: Statement) -> Bool {
  goods = statement.goods
  match challenge {
    :warm_up => cast.language.say(statement).size <= 4
    :near_miss => goods.noun == cast.language.idiom.noun and goods.amount is :exactly(_)
    :pair => statement.more_goods is not none
    :colorful => goods.color is not none and goods.amount is :exactly(_)
    :denial => statement.is_denied
    :idiomatic | :turned_around | :idiom_and_more | :decoy => true
  }
}

fn in_playing_order(challenges: [Challenge], edit rng: Rng) -> List<Task> {
  var order = challenges.map(challenge => Task { challenge })
  rng.shuffle(edit order[1..])
  order
}

// The idiom's challenges come after the warm-up, and no sooner than its example. The last boat has
// one round in the past, and one in the present.
fn by_boat(
  cast: Cast,
  challenges: [Challenge],
  of_idiom: [Challenge],
  edit rng: Rng,
) -> List<Task> {
  var order = challenges.map(challenge => Task { challenge })
  var rounds = List.filled_by(order.size, round => round)
  rounds.retain(
    round => round > 0 and cast.idiom_boat().is_in_by(cast.posting.boat_after(2 * round))
  )
  for at, round in rng.sample(rounds, of_idiom.size) { order[round].challenge = of_idiom[at] }
  past_round = rng.between(order.size - 2, order.size - 1)
  order[past_round].is_past = true
  order
}

fn count_rounds(cast: Cast) -> Size { cast.posting.total().arrivals / 2 }

fn plan(cast: Cast, direction: Direction, edit rng: Rng) -> List<Task> {
  rounds = count_rounds(cast)
  match (cast.posting, direction) {
    (:ferry, :into_english) => by_boat(cast, ferry_english, [:idiom_and_more, :near_miss], edit rng)
    (:ferry, :into_foreign) => by_boat(cast, ferry_foreign, [:idiomatic, :decoy], edit rng)
    (_, :into_english) => in_playing_order(into_english[..rounds], edit rng)
    (_, :into_foreign) => in_playing_order(into_foreign[..rounds], edit rng)
  }
}

// Returns arrivals that take turns in direction. None repeats an example or an earlier arrival, or
// the player could just copy it.
pub fn choose(cast: Cast, examples: [Statement], edit rng: Rng) -> List<Arrival> {
  claim result.size == cast.posting.total().arrivals

  heard = plan(cast, :into_english, edit rng)
  spoken = plan(cast, :into_foreign, edit rng)

  var arrivals = List<Arrival>(), seen = copy examples
  for round in 0..count_rounds(cast) {
    for (direction, task) in [
      (Direction.into_english, heard[round]),
      (Direction.into_foreign, spoken[round]),
    ] {
      statement = draw_new(cast, cast.posting.boat_after(arrivals.size), task, seen, edit rng)
      seen.push(statement)
      arrivals.push(Arrival { direction, statement })
    }
  }

  arrivals
}

// An arrival needs something that came on its own boat. Until the idiom is in, none has the idiom's
// noun, or a right answer could be spoiled by a phrase that nobody has seen.
fn belongs_on(cast: Cast, boat: Boat, statement: Statement) -> Bool {
  is_risky = statement.all_goods()
    .any(goods => goods.noun == cast.language.idiom.noun or goods.noun == cast.decoy?.noun)
  if is_risky and not cast.idiom_boat().is_in_by(boat) { return false }
  cast.language.grammar.write(statement).any(meaning => cast.boat_of(meaning) == boat)
}

fn draw_new(cast: Cast, boat: Boat, task: Task, seen: [Statement], edit rng: Rng) -> Statement {
  so_far = cast.by(boat)
  loop {
    drawn = draw(so_far, task.challenge, edit rng)
    if drawn.is_past != task.is_past or not belongs_on(cast, boat, drawn) { continue }
    if suits(cast, task.challenge, drawn) and not seen.any(other => other.means_same(drawn)) {
      return drawn
    }
  }
}
