# Notes

## Open questions
None.

## Rules that must always hold
1. I can work every arrival out from the examples that are in by then. I'm never tested on a word, an ending or an idiom that they haven't shown me, and never have to guess between two words or two word orders.
2. The language keeps one grammar: every example and every arrival reads as its translation says.
3. Exactly one example of a shift can't be taken literally, and its words have their plain meanings in other examples that are in by then.
4. No casebook has the same sentence twice. The same goods in another order make a different sentence.
5. Nothing from a boat shows before it's in: not in the casebook, the list of meanings, a tray or a verdict.
6. My answer is accepted exactly when it means the right thing, however I put it.
7. A wrong answer is translated back exactly as I built it, with nothing mended, dropped or moved. An English verb's "-s" has no meaning to translate, and has "(none)" under it.
8. A mix-up never tells me that something was right when it was wrong.
9. My notebook is mine: it never changes a verdict, and never gives an answer away unless I ask for a hint.
10. However often I send a traveler back, they leave just once, with one stamp. It never wipes out a mix-up, and never costs anyone a first try.
11. However often I press Enter at a verdict, it never hands in another traveler's row, and however often I press it at the report, I never lose that.
12. People pass seeds on, so a posting and a seed give the same puzzle, the same starting queue and the same verdicts from one version to the next.

## Other rules
The shift:
- A shift has one language, with 6, 7, 8 or 14 examples and 6, 8, 10 or 12 arrivals, by posting.
- By their numbers, arrivals take turns in direction: one speaks and is put into English, and the next needs an English note put into their language.
- The idiom is tested once in each direction, and the first arrival in each direction is a short one. No arrival repeats an example or another arrival.
- The reminder to mark the idiom is for whoever is last to leave the shift. The casebook is closed once they've left, since the report gives everything away.
- The report's `n` offers the next posting, and the Night Ferry again after itself.

The language:
- The word order is never English's. The first posting has one plural ending, and the others have one for living nouns and one for things.
- A noun needs its plural ending even after a number. A row without it, or with the wrong one, is no sentence. Nor is one that has the past's mark twice, or anywhere but in its place.
- The idiom is an exact number and noun. With another number, or with a color, the words are literal, though no example or arrival has them with a color. What it means has no word of its own.
- "Three moons" is always the idiom at the first posting, with a meaning that varies. The later postings have other idioms.

The casebook:
- The examples have animals in the plural among their goods, and once colors have come, goods with both a number and a color.
- A meaning can be linked to one tile at a time. Where the translation has its meaning, a wrong link looks like a right one.
- While I choose a meaning, the tile's spelling, its example's whole translation and every meaning are in sight together. A short screen may hide the example's tiles to make room.

An answer:
- An empty answer isn't handed in. Any other, right or wrong, shows what its tiles really mean.
- At a paused row, a key for the row ends the pause even if it has nothing to change, such as → at the row's end. Scrolling doesn't, and nor does a letter with no tile, or `+` with nobody else waiting.
- In English that's no sentence, an "-s" is still the verb's own if the row begins with one traveler, a verb and just that one "-s", and has no "not" or "-ed" anywhere. It then never counts as a noun's ending in the wrong place.
- Wrong English that the language can't say is translated back only tile for tile. That goes for two snowmen, and for the idiom's words meant literally, even before the idiom's boat is in.
- An answer that takes the idiom literally is called perfect, word for word, only if that's its one mistake.
- Every wrong answer has a story. Each noun that's added, dropped or changed is told of, and a wrong tense has a story for each way round. Goods are blamed for their number or color only if that's wrong.
- "The form says nothing of…" is about the goods alone, so it can name a noun that the answer gave as the traveler.

The Night Ferry:
- Each later boat brings at least four new tiles, and each of its arrivals needs a tile or the idiom that came with it.
- A later boat's first example is under a line that says which boat is in.
- The third boat's examples show the past both with "not" and without. Its arrivals test the past in both directions, and the present at least once. The report says how the past is marked.
- The decoy is another noun that idioms stand for, which here has its own tile. It and the idiom's meaning are each named in just one example, singular and with no color, and in one English note. The same English would be fair if they changed places.
- When the idiom is put into English, it stands beside other goods.
