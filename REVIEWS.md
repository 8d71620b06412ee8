# Reviews

## 2027-01-07, at d226593
No bug found.

### For the owner to decide
I saw each of these in the built program. Each could be what you want.

1. **Good English with "-s" on its verb is refused.** At `--posting footbridge --seed 2`, arrival 1 means "The king sells a goose." Press Enter, Tab, `belg` and Enter, which hands in "king sell -s goose". It's a MIX-UP, "(not a sentence)", with "There is a long silence", and the first try and the top rank are gone. Only "king sell goose" is cleared. The casebook writes "The king sells", the tile says just "-s", and at the ferry a verb does take "-ed". Neither the help nor the verdict says that "-s" is only for nouns, and rule 3 accepts an answer "however I put it". But accepting this one would change a verdict, against rule 12. Should it be accepted, or should the help warn of it?
2. **After `+`, a second Enter can cost a first try.** At `--posting footbridge --seed 2`, lay "king sell" for arrival 1 and press `+`. Let the other five leave, and at the last of their verdicts press Enter twice. The first Enter brings arrival 1 back, and the second hands in the unfinished row, which is a mix-up. Mended, it's stamped ◐. Without `+` the next row is always empty, so that second Enter does nothing. It's the player's own key, but you've said that you press it by habit, and rule 14 says that sending back never costs a first try. Should a returning row be guarded?
3. **A wrong English answer can give the idiom's words away before its boat is in.** At `--posting ferry --seed 7`, arrival 1, "pirate want three whale -s" gets "there's no way to say that in Zagovish", while two whales and three dragons are translated. The meaning stays hidden, it costs a first try, and "a mystery" tells as much in the other direction. Does rule 11 allow it?

### What I tried
- **Making puzzles.** All 1,000,000 fresh seeds at the ferry, and the first 50,000 at each other posting. None panicked or hung, and each arrival's shown answer was in its tray and was accepted. On the first 50,000 of every posting, the model player found a theory at each boat, and never had to guess.
- **Sending back.** Twelve shifts of random keys in tmux, three at each posting, against a queue model of my own. They mixed `+` with edits, wrong answers, giving up and visits to the casebook. Numbers, rows, carets, the count of stamps, "+ later" and the reminder all matched. So did the gap that NOTES.md names, that a boat's last traveler can't be sent back. Keys did nothing behind "Leave your post?".
- **Small screens.** The ferry's three boats at 40 by 12, and resizing from 1 by 1 to 200 by 60 in the middle of an answer, which lost nothing. For all the seeds above, I computed that each translation fits at 40 by 12 together with the list of meanings.
- **Edges.** The idiom's words before its boat, in both directions. The largest seed, bad options, no terminal, and Ctrl-C. A row of 1,500 tiles sent at once took about 4 seconds on a busy machine.

## 2027-01-07, at 0822cef
No bug found. I looked where the review above didn't, and its three questions still stand.

### For the owner to decide
I saw each of these in the built program. Each could be what you want. In the first three, `+` gets you to the arrival.

1. **An English note can be read two ways, and one of them costs the first try.** At `--posting harbor --seed 29`, arrival 4 is "The baker brings gold goats and whales." Someone who takes the whales to be gold too lays "susil syveth maeveth shaveth -yn nylis maeveth aewen -yn", and it's a MIX-UP. The help doesn't say that a color stops at "and", and no example in that casebook has two bare plurals like these. In the first 20,000 seeds there are 259 such notes at the harbor, 199 at the terminal and 47 at the ferry, nearly all with no such example. Is that a guess under rule 6? Changing the note or accepting the answer would go against rule 12, but a line in the help wouldn't.
2. **A cleared answer can be told that it can't be said.** At `--posting harbor --seed 7`, arrival 3 means "The baker sells three whales.", and the idiom is two whales. "baker sell whale and two whale -s" is rightly CLEARED, and then gets "Translated back: there's no way to say that in Oelisic", although the traveler has just said it. NOTES.md allows English with the idiom's words to go untranslated, and few would count whales this way. Should the line read otherwise for a right answer?
3. **A story can say that the form leaves out a noun that it names.** At `--posting footbridge --seed 301`, arrival 1 means "The baker hides snails." Hand in "snail -s hide spy", which has the order backwards and one wrong word. The stories say "The visa goes to snails" and then "The form says nothing of the snails", and both end with "Unloading should be finished by spring." It's true that they aren't among the goods, and nothing wrong is called right. Is that close enough?
4. **Backspace does nothing on a terminal that sends Ctrl-H for it.** At `--seed 2`, press Enter, Tab, `abc` and Ctrl-H, and all three tiles stay. The usual Backspace works. So does ← and then Delete, but neither the keys nor README.md names Delete. Do such terminals matter?

### What I tried
- **Seeds across versions (rule 12).** I built the code from before the ferry (175f959) and from before `+` (6c78697). At each posting that they have, the first 20,000 seeds give today's spellings, examples and arrivals. Seeds 300 to 2,299 give today's verdicts and stories too, for 60 rows an arrival.
- **Verdicts.** Those 4,320,000 rows, each a right answer with up to four random changes, against my own reader of English tiles and of the translation back. Every verdict agreed, and every wrong answer had a story. The stories about the verb, "not" and the tense came just when they should, and "perfect" was never undeserved. No story or translation back named the idiom's meaning before its boat.
- **The casebook.** Ten shifts in tmux, over all four postings, with 3,000 random moves, links, relinks, hints, marks and visits to the help, against a notebook model of my own. Every tile, note, ? and ★ matched after each step and across the boats. So did the list of meanings, and the report's links, hints, idiom and seed.
- **Another shift.** For all 1,000,000 fresh seeds, `n` never offers the same seed again at once. From 73 of them it ends up going round four seeds, such as 430410, and from the rest it goes round 316 or 724.
- **The terminal.** Ctrl-Z with a resize before `fg`, closing the terminal, a paste, stray control keys, `NO_COLOR`, `LC_ALL=C`, and `TERM` as linux, vt100, dumb or unset. Nothing was lost or left running, and the chosen tile can be seen without color.
