// Chooses the translated declarations that the player learns from.
import random { Rng }
import ./cast { Cast }
import ./statement { Phrase, Statement }

// Counts what these literal examples would leave the player to guess.
fn count_gaps(cast: Cast, examples: [Statement]) -> Int {
  sentences = examples.map(example => cast.language.say(example))

  // Two words that are always seen together can't be told apart.
  var gaps = 0, patterns = Set<List<Bool>>()
  for word in cast.language.vocabulary() {
    pattern = sentences.map(tiles => tiles.has(word))
    if not pattern.has(true) or not patterns.add(pattern) { gaps += 1 }
  }

  // One phrase has to show how a number and a color go together.
  goods = examples.flat_map(example => example.all_goods())
  shows_both = goods.any(phrase => phrase.color is not none and phrase.amount is :exactly(_))
  if not cast.colors.is_empty() and not shows_both { gaps += 1 }

  // If only travelers had the living ending, it could be one for people, or for subjects.
  if not goods.any(phrase => phrase.noun == cast.animal and phrase.amount is not :one) { gaps += 1 }

  // The past has to be seen with "not", to show which goes where, and without, or it could be
  // "did".
  if cast.language.has(:past) {
    for is_denied in [false, true] {
      if not examples.any(example => example.is_past and example.is_denied == is_denied) {
        gaps += 1
      }
    }
  }

  gaps
}

// The same goods in another order make another sentence, which isn't a repeat.
pub fn has_repeat(examples: [Statement]) -> Bool {
  claim result == any i in 0..examples.size {
    any j in 0..i { examples[i] == examples[j] }
  }

  for at, example in examples {
    if examples[..at].has(example) { return true }
  }

  false
}

// Says whether the English alone would make this example look like the idiom's.
fn is_suspect(example: Statement) -> Bool { example.goods.noun.sort is :figurative }

// The examples have to leave no gaps whichever suspect is the decoy. Otherwise the one that teaches
// something would be known, by its English, to be literal.
fn count_gaps_either_way(cast: Cast, examples: [Statement]) -> Int {
  decoy = cast.decoy else return count_gaps(cast, examples)
  if not cast.language.has(:noun(decoy.sense)) { return count_gaps(cast, examples) }
  plain = examples.filter(example => not is_suspect(example))
  examples
    .filter(example => is_suspect(example))
    .sum(
      suspect => count_gaps(cast, copy plain + [Statement { ..suspect, goods: decoy.meaning() }])
    )
}

// Returns so many new examples, which leave no gaps once they're added to the earlier ones. One is
// about each of the suspects.
fn search(
  cast: Cast,
  earlier: [Statement],
  count: Size,
  suspects: [Phrase],
  edit rng: Rng,
) -> List<Statement> {
  claim result.size == count

  var examples = List<Statement>()
  for at in 0..count { examples.push(draw(cast, suspects.get(at), edit rng)) }

  // Redraw one at a time. Now and then a worse draw is kept, so the search can leave a dead end.
  // A repeat isn't counted as a gap, since that would steer other seeds away from their puzzles.
  var gaps = count_gaps_either_way(cast, earlier + examples)
  while gaps > 0 or has_repeat(earlier + copy examples) {
    var changed = copy examples
    at = rng.below(changed.size)
    changed[at] = draw(cast, suspects.get(at), edit rng)
    changed_gaps = count_gaps_either_way(cast, earlier + changed)
    if changed_gaps <= gaps or rng.chance(0.02) { (examples, gaps) = (changed, changed_gaps) }
  }

  // The shortest come first, as a way in. A suspect never does.
  var ordered = examples[suspects.size..].sorted_by(example => cast.language.say(example).size)
  for suspect in examples[..suspects.size] { ordered.insert(rng.between(1, ordered.size), suspect) }
  ordered
}

fn draw(cast: Cast, suspect: Phrase?, edit rng: Rng) -> Statement {
  if suspect is some(goods) {
    cast.draw_about(goods, edit rng)
  } else {
    cast.draw_literal(edit rng)
  }
}

// Like `search`, but one of the new examples has the idiom.
fn search_with_idiom(
  cast: Cast,
  earlier: [Statement],
  count: Size,
  edit rng: Rng,
) -> List<Statement> {
  claim result.size == count

  if cast.decoy is some(decoy) {
    return search(cast, earlier, count, [cast.language.idiom.meaning(), decoy.meaning()], edit rng)
  }

  // With no decoy to pass for, the idiom's example needn't teach anything.
  var examples = search(cast, earlier, count - 1, [], edit rng)
  examples.insert(rng.between(1, examples.size), cast.draw_idiomatic(edit rng))
  examples
}

// Returns different examples, with the idiom somewhere among them. Those that are in by each boat
// leave nothing to guess.
pub fn choose(cast: Cast, edit rng: Rng) -> List<Statement> {
  claim result.size == cast.posting.total().examples

  var examples = List<Statement>()
  for boat in cast.posting.boats() {
    count = cast.posting.by(boat).examples - examples.size
    examples.append(
      if boat == cast.idiom_boat() {
        search_with_idiom(cast.by(boat), examples, count, edit rng)
      } else {
        search(cast.by(boat), examples, count, [], edit rng)
      }
    )
  }

  examples
}
