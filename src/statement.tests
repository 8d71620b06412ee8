const baker = Phrase { noun: :baker }
const goat = Phrase { noun: :goat }
const geese = Phrase { noun: :goose, amount: :several }
const two_red_hats = Phrase { noun: :hat, amount: :exactly(:two), color: :red }

test "a statement is put into plain English" {
  expect Statement { who: baker, verb: :bring, goods: goat }.english() == "The baker brings a goat."
  expect Statement { who: geese, verb: :sell, goods: two_red_hats, more_goods: goat }.english()
    == "The geese sell two red hats and a goat."
}

test "a denial agrees with its subject" {
  expect Statement { who: baker, verb: :hide, goods: geese, is_denied: true }.english()
    == "The baker does not hide geese."
  expect Statement { who: geese, verb: :want, goods: goat, is_denied: true }.english()
    == "The geese do not want a goat."
}

test "the past is the same for one traveler and for several" {
  who = each(baker, geese)
  (verb, printed) =
    each((Verb.bring, "brought"), (Verb.hide, "hid"), (Verb.sell, "sold"), (Verb.want, "wanted"))
  said = Statement { who, verb, goods: goat, is_past: true }
  expect said.english() == "The {who.bare()} {printed} a goat."
  expect Statement { ..said, is_denied: true }.english()
    == "The {who.bare()} did not {verb.name} a goat."
}

test "no noun or color needs the article an" {
  names = Noun.all.map(noun => noun.name) + Color.all.map(color => color.name)
  expect names.all(name => not "aeiou".has(name[0]))
}

fn bringing(goods: Phrase, more_goods: Phrase? = none) -> Statement {
  Statement { who: baker, verb: :bring, goods, more_goods }
}

test "goods mean the same in either order, or counted one by one" {
  expect bringing(goat, geese).means_same(bringing(geese, goat))
  expect bringing(goat, goat).means_same(bringing(Phrase { noun: :goat, amount: :exactly(:two) }))
}

test "any other change is a change of meaning" {
  right = bringing(two_red_hats, geese)
  wrong = each(
    bringing(two_red_hats),
    bringing(two_red_hats, Phrase { noun: :goose }),
    bringing(two_red_hats, Phrase { ..geese, amount: :exactly(:three) }),
    bringing(Phrase { ..two_red_hats, color: none }, geese),
    bringing(two_red_hats, two_red_hats),
    Statement { ..right, verb: :sell },
    Statement { ..right, is_denied: true },
    Statement { ..right, is_past: true },
    Statement { ..right, who: geese, more_goods: baker },
  )
  expect not right.means_same(wrong) and not wrong.means_same(right)
}
