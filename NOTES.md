# Notes

## Open questions
- Are two examples a repeat if they name the same goods in another order? I took them as different sentences, so their puzzle stays as it was. Of the seeds below a million, only 75097 at the first posting has such a pair: "The baker hides a moon and a cat." and "The baker hides a cat and a moon."

## Rules that must always hold
1. I'm never tested on a word, an ending or an idiom that the examples didn't show me.
2. The language keeps one grammar: every example and every arrival reads as its translation says.
3. My answer is accepted exactly when it means the right thing, however I put it.
4. A wrong answer is translated back exactly as I built it, with nothing mended, dropped or moved.
5. Exactly one example can't be taken literally, and its words have their plain meanings in other examples.
6. I can work everything out from the examples, and never have to guess between two words or two word orders.
7. My notebook is mine: it never changes a verdict, and never gives an answer away unless I ask for a hint.
8. However often I press Enter, I never lose the report.
9. A mix-up never tells me that something was right when it was wrong.
10. No casebook has the same sentence twice.

## Other rules
- A shift has one language, with 6, 7 or 8 examples and 6, 8 or 10 arrivals, by posting. Nothing is saved.
- People pass seeds on, so a posting and a seed give the same puzzle from one version to the next.
- Arrivals take turns in direction: one speaks and is put into English, and the next needs an English note put into their language.
- "Three moons" is always the idiom at the first posting, with a meaning that varies. The later postings have other idioms.
- The word order is never English's. The first posting has one plural ending, and the others have one for living nouns and one for things.
- A noun needs its plural ending even after a number. Without it, or with the wrong one, the row is no sentence and is wrong.
- The idiom is an exact number and noun. With another number, or with a color, the words are literal. What it means has no word of its own.
- An answer that takes the idiom literally is called perfect, word for word, only if that's its one mistake.
- The idiom is tested once in each direction, and the first arrival in each direction is a short one.
- A meaning can be linked to one tile at a time. A link is marked with a ? wherever the translation lacks its meaning, and otherwise a wrong link looks like a right one.
- While I choose a meaning, the tile's spelling, its example's whole translation and every meaning are in sight together. A short screen may hide the example's tiles to make room.
- An empty answer isn't handed in. A wrong one can be retried any number of times, and only first tries count toward the rank. The top rank also needs the idiom marked and no hints, and a hint still counts once its link is removed.
- Any answer that's handed in, right or wrong, shows what its tiles really mean.
- English that the language can't say, such as two snowmen, or three moons where those words are the idiom, is translated back only tile for tile.
- The casebook is closed once the last arrival has left, since the report gives everything away.
- During a shift, q asks before it quits.
