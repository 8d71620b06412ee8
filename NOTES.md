# Notes

## Open questions
None.

## Rules that must always hold
1. I'm never tested on a word, an ending or an idiom that the examples so far haven't shown me.
2. The language keeps one grammar: every example and every arrival reads as its translation says.
3. My answer is accepted exactly when it means the right thing, however I put it.
4. A wrong answer is translated back exactly as I built it, with nothing mended, dropped or moved. An English verb's "-s" has no meaning to translate, and has "(none)" under it.
5. Exactly one example of a shift can't be taken literally, and its words have their plain meanings in other examples that are in by then.
6. I can work every arrival out from the examples that are in by then, and never have to guess between two words or two word orders.
7. My notebook is mine: it never changes a verdict, and never gives an answer away unless I ask for a hint.
8. However often I press Enter, I never lose the report.
9. A mix-up never tells me that something was right when it was wrong.
10. No casebook has the same sentence twice. The same goods in another order make a different sentence.
11. Nothing from a boat shows before it's in: not in the casebook, the list of meanings, a tray or a verdict.
12. People pass seeds on, so a posting and a seed give the same puzzle and verdicts from one version to the next. If I don't press `+`, the arrivals come in the same order too.
13. Every traveler leaves just once, with one stamp, however often I send them back.
14. Sending a traveler back never wipes out a mix-up, and never costs anyone a first try.
15. However often I press Enter at a verdict, it never hands in another traveler's row.

## Other rules
- A shift has one language, with 6, 7, 8 or 14 examples and 6, 8, 10 or 12 arrivals, by posting. Nothing is saved.
- By their numbers, arrivals take turns in direction: one speaks and is put into English, and the next needs an English note put into their language. Once someone is sent back, two in one direction may follow each other.
- While I'm building an answer, `+` sends the traveler behind everyone who's waiting, as often as I like, and it doesn't count toward the rank. With nobody else waiting, it does nothing and isn't among the keys. It does nothing on any other screen.
- A traveler who returns has the same number, sentence, row and caret. A mix-up counts against them alone.
- While Enter waits on a returning row, a key for the row ends the wait even if it has nothing to change, such as → at the row's end. Scrolling doesn't, and nor does a letter with no tile, or `+` with nobody else waiting.
- Stamps fill the header from the left, in the order in which travelers leave. The reminder to mark the idiom is for whoever is last to leave the shift.
- "Three moons" is always the idiom at the first posting, with a meaning that varies. The later postings have other idioms.
- The word order is never English's. The first posting has one plural ending, and the others have one for living nouns and one for things.
- A noun needs its plural ending even after a number. Without it, or with the wrong one, the row is no sentence and is wrong.
- In English that's no sentence, an "-s" is still the verb's own if the row begins with one traveler, a verb and just that one "-s", and has no "not" or "-ed" anywhere. It then never counts as a noun's ending in the wrong place.
- The idiom is an exact number and noun. With another number, or with a color, the words are literal. What it means has no word of its own.
- An answer that takes the idiom literally is called perfect, word for word, only if that's its one mistake.
- The idiom is tested once in each direction, and the first arrival in each direction is a short one.
- A meaning can be linked to one tile at a time. A link is marked with a ? wherever the translation lacks its meaning, and otherwise a wrong link looks like a right one.
- While I choose a meaning, the tile's spelling, its example's whole translation and every meaning are in sight together. A short screen may hide the example's tiles to make room.
- An empty answer isn't handed in. A wrong one can be retried any number of times, and only first tries count toward the rank. The top rank also needs the idiom marked and no hints, and a hint still counts once its link is removed.
- "The form says nothing of…" is about the goods alone, so it can name a noun that the answer gave as the traveler.
- Any answer that's handed in, right or wrong, shows what its tiles really mean.
- A wrong answer in English that the language can't say, such as two snowmen, or three moons where those words are the idiom, is translated back only tile for tile.
- The casebook is closed once the last arrival has left, since the report gives everything away.
- During a shift, q asks before it quits.
- The report's n offers the next posting, and the Night Ferry again after itself.

At the Night Ferry:
- Each later boat brings at least four new tiles, and each of its arrivals needs a tile or the idiom that came with it.
- Only travelers whose boat is in are waiting, so one who's sent back returns before the next boat, and a boat's last traveler can't be sent back.
- A boat comes in when every arrival of the one before has left, cleared or given up. The casebook then opens at the first new example, under a line that says which boat is in. Old examples keep their numbers, and links, hints and the idiom's mark stay.
- A row that has the past's mark anywhere but in its place, or twice, is no sentence. Tense is part of the meaning, and a wrong one has its own mix-up, one for each way round.
- The third boat's examples show the past both with "not" and without. Its arrivals test the past in both directions, and the present at least once.
- The idiom's example may come on any boat, with a decoy: another noun that idioms stand for, which here has its own tile. Each is named in just one example, singular and with no color, and only the tiles tell them apart.
- The idiom is never tested before its example is in, and no arrival has the noun of its words before then. It stands beside other goods when it's put into English. One English note names the idiom's meaning, and one the decoy.
- An answer that happens on the idiom's words before its boat is in is judged as the idiom, and the verdict calls what it means "a mystery". Wrong English with those words is told "there's no way to say that" even then.
- The report covers the whole shift, and says how the past is marked.
