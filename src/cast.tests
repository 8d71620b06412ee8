test "the vocabulary grows with the posting" (seed: Int) {
  var rng = random.new(seed)
  expect Posting.all.map(posting => Cast.new(posting, edit rng).language.vocabulary().size)
    == [12, 16, 20, 22]
}

test "the idiom is three moons at the first posting only" (posting: Posting, seed: Int) {
  var rng = random.new(seed)
  idiom = Cast.new(posting, edit rng).language.idiom
  expect (idiom.literal().english() == "three moons") == (posting is :footbridge)
}

test "what's drawn is short, uses the language's words and is heard as meant" (
  posting: Posting,
  seed: Int,
) {
  var rng = random.new(seed)
  cast = Cast.new(posting, edit rng)
  for drawn in [cast.draw_literal(edit rng), cast.draw_idiomatic(edit rng)] {
    tiles = cast.language.say(drawn)
    expect tiles.size <= 8 and tiles.all(word => cast.language.has(word))
    expect cast.language.hear(tiles) == drawn
  }
}
