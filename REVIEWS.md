# Reviews

## 2027-01-07, at d226593
No bug found.

### For the owner to decide
I saw each of these in the built program. Each could be what you want.

1. **Good English with "-s" on its verb is refused.** At `--posting footbridge --seed 2`, arrival 1 means "The king sells a goose." Press Enter, Tab, `belg` and Enter, which hands in "king sell -s goose". It's a MIX-UP, "(not a sentence)", with "There is a long silence", and the first try and the top rank are gone. Only "king sell goose" is cleared. The casebook writes "The king sells", the tile says just "-s", and at the ferry a verb does take "-ed". Neither the help nor the verdict says that "-s" is only for nouns, and rule 3 accepts an answer "however I put it". But accepting this one would change a verdict, against rule 12. Should it be accepted, or should the help warn of it?
2. **After `+`, a second Enter can cost a first try.** At `--posting footbridge --seed 2`, lay "king sell" for arrival 1 and press `+`. Let the other five leave, and at the last of their verdicts press Enter twice. The first Enter brings arrival 1 back, and the second hands in the unfinished row, which is a mix-up. Mended, it's stamped ◐. Without `+` the next row is always empty, so that second Enter does nothing. It's the player's own key, but you've said that you press it by habit, and rule 14 says that sending back never costs a first try. Should a returning row be guarded?
3. **A wrong English answer can give the idiom's words away before its boat is in.** At `--posting ferry --seed 7`, arrival 1, "pirate want three whale -s" gets "there's no way to say that in Zagovish", while two whales and three dragons are translated. The meaning stays hidden, it costs a first try, and "a mystery" tells as much in the other direction. Does rule 11 allow it?

### What I tried
- **Making puzzles.** All 1,000,000 fresh seeds at the ferry, and the first 50,000 at each other posting. None panicked or hung, and each arrival's shown answer was in its tray and was accepted. On the first 50,000 of every posting, the model player found a theory at each boat, and never had to guess.
- **Sending back.** Twelve shifts of random keys in tmux, three at each posting, against a queue model of my own. They mixed `+` with edits, wrong answers, giving up and visits to the casebook. Numbers, rows, carets, the count of stamps, "+ later" and the reminder all matched. So did the gap that NOTES.md names, that a boat's last traveler can't be sent back. Keys did nothing behind "Leave your post?".
- **Small screens.** The ferry's three boats at 40 by 12, and resizing from 1 by 1 to 200 by 60 in the middle of an answer, which lost nothing. For all the seeds above, I computed that each translation fits at 40 by 12 together with the list of meanings.
- **Edges.** The idiom's words before its boat, in both directions. The largest seed, bad options, no terminal, and Ctrl-C. A row of 1,500 tiles sent at once took about 4 seconds on a busy machine.
