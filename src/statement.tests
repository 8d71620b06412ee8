const baker = Phrase { noun: :baker }
const goat = Phrase { noun: :goat }
const geese = Phrase { noun: :goose, amount: :several }
const two_red_hats = Phrase { noun: :hat, amount: :exactly(:two), color: :red }

test "a statement is put into plain English" {
  expect Statement { who: baker, verb: :bring, goods: goat }.english() == "The baker brings a goat."
  expect Statement { who: geese, verb: :sell, goods: two_red_hats, more_goods: goat }.english()
    == "The geese sell two red hats and a goat."
}

test "a denial agrees with its subject" {
  expect Statement { who: baker, verb: :hide, goods: geese, is_denied: true }.english()
    == "The baker does not hide geese."
  expect Statement { who: geese, verb: :want, goods: goat, is_denied: true }.english()
    == "The geese do not want a goat."
}

test "no noun or color needs the article an" {
  names = Noun.all.map(noun => noun.name) + Color.all.map(color => color.name)
  expect names.all(name => not "aeiou".has(name[0]))
}
