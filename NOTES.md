# Notes

## Open questions
- SPEC.md doesn't say which way the player translates. Arrivals take turns: one speaks and is put into English, and the next needs an English note put into their language.
- SPEC.md names "three moons". If that were always the idiom, there would be nothing to spot in a second game. So it's always the idiom at the first posting, with a meaning that varies, and the later postings have other idioms.

## Rules that must always hold
1. I'm never tested on a word, an ending or an idiom that the examples didn't show me.
2. The language keeps one grammar: every example and every arrival reads as its translation says.
3. My answer is accepted exactly when it means the right thing, however I put it.
4. A wrong answer is translated back exactly as I built it, with nothing mended, dropped or moved.
5. Exactly one example can't be taken literally, and its words have their plain meanings in other examples.
6. I can work everything out from the examples, and never have to guess between two words or two word orders.
7. My notebook is mine: it never changes a verdict, and never gives an answer away unless I ask for a hint.
