// Works out how a wrong answer differs from what was meant.
import ./arrivals { Arrival }
import ./judge { Verdict }
import ./language { Language }
import ./statement { Phrase, Statement }
import ./words { Noun, Verb }

pub type Mixup =
  // The answer isn't a sentence.
  | missing_ending(Noun)
  | wrong_ending(Noun)
  | out_of_order
  | gibberish
  // It's a sentence that means something else.
  | swapped(Phrase, Phrase)  // what was given as the goods, and what as the traveler
  // Where these have two values, the first is what was meant and the second is what was said.
  | wrong_traveler(Phrase, Phrase)
  | wrong_verb(Verb)
  | denied
  | not_denied
  | put_in_past
  | put_in_present
  | taken_literally
  | only_taken_literally  // and nothing else is wrong
  | accidental_idiom
  | unwanted(Phrase)
  | left_out(Phrase)
  | miscounted(List<Phrase>, List<Phrase>)
  | miscolored(Phrase)

// Returns everything that's wrong with an answer, which for a right one is nothing.
pub fn find(language: Language, arrival: Arrival, verdict: Verdict) -> List<Mixup> {
  match verdict.reading {
    :sentence(heard) => differences(language, arrival.statement, heard)
    :garbled(:wrong_ending(noun)) => [:wrong_ending(noun)]
    :garbled(_) if has_right_tiles(language, arrival, verdict) => [:out_of_order]
    :garbled(:missing_ending(noun)) => [:missing_ending(noun)]
    :garbled(:jumbled) => [:gibberish]
  }
}

fn has_right_tiles(language: Language, arrival: Arrival, verdict: Verdict) -> Bool {
  model = judge.model_answer(language, arrival)
  model.sorted_by(tile => tile.label())
    == verdict.meaningful_tiles().sorted_by(tile => tile.label())
}

fn differences(language: Language, meant: Statement, said: Statement) -> List<Mixup> {
  var found = List<Mixup>(), heard = said
  is_swapped = heard.who.noun != meant.who.noun
    and meant.has_goods(heard.who.noun)
    and heard.has_goods(meant.who.noun)
  if is_swapped {
    // Change them back, so that only the other mistakes are left.
    heard = with_traveler(said, meant.who.noun)
    found.push(:swapped(heard.who, said.who))
  }

  if heard.who != meant.who { found.push(:wrong_traveler(meant.who, heard.who)) }
  if not heard.has_same_goods(meant) { found.append(goods_differences(language, meant, heard)) }
  if heard.verb != meant.verb { found.push(:wrong_verb(heard.verb)) }
  if heard.is_denied != meant.is_denied {
    found.push(if heard.is_denied { :denied } else { :not_denied })
  }

  if heard.is_past != meant.is_past {
    found.push(if heard.is_past { :put_in_past } else { :put_in_present })
  }

  if found == [:taken_literally] { [:only_taken_literally] } else { found }
}

// Swaps the traveler with the goods that have this noun.
fn with_traveler(said: Statement, noun: Noun) -> Statement {
  require said.has_goods(noun)

  if said.more_goods is some(more) and more.noun == noun {
    Statement { ..said, who: more, more_goods: said.who }
  } else {
    Statement { ..said, who: said.goods, goods: said.who }
  }
}

// Goods are compared a noun at a time, since an answer may count them one by one.
fn goods_differences(language: Language, meant: Statement, heard: Statement) -> List<Mixup> {
  idiom = language.idiom
  var found = List<Mixup>()
  var unclaimed = meant.all_goods().filter(goods => not heard.has_goods(goods.noun))
  for noun, declared in heard.all_goods().group_by(goods => goods.noun) {
    wanted = meant.all_goods().filter(goods => goods.noun == noun)
    if not wanted.is_empty() and not statement.are_as_many(wanted, declared) {
      found.push(:miscounted(wanted, declared))
    }

    for said in declared {
      if not wanted.is_empty() {
        if wanted.any(goods => goods.color != said.color) { found.push(:miscolored(said)) }
      } else if said == idiom.literal() and unclaimed.find(idiom.meaning()) is some(at) {
        _ = unclaimed.remove(at)
        found.push(:taken_literally)
      } else {
        found.push(if said == idiom.meaning() { :accidental_idiom } else { :unwanted(said) })
      }
    }
  }

  for wanted in unclaimed { found.push(:left_out(wanted)) }
  found
}
