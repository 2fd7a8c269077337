# Reviews

## 2027-01-08, at d76dd03
One small bug. I found no wrong price, lost tube, false star, dead end or panic.

### Bug: the help page loses your place in the book
- **Input:** on a terminal of 80 by 24, run `tmp/main 1`. Press Enter, ↓ three times, and Tab twice.
- **Right answer:** the book still shows its last three rows, from "level ludo mahjong" to "yoyo".
  NOTES.md says that it "goes back to its top whenever its list changes, and otherwise keeps its
  place", and its list hasn't changed. Tab is how a player looks up the letters of a word that
  they've just scrolled to.
- **What it did:** the book is back at its top, "ace archery ball". Only the place is lost. Opening
  and closing Esc's question does keep it.

### For the owner to decide
- **`*` is sometimes refused,** though the ticket has it always sweep. On seed 17, sell ANORAK from all
  three signs, leave the receipt and press `*`: "Not swept: Madame Zora would have no word in reach."
  This is the open question in NOTES.md. It isn't rare: in my games, many of them wasteful on purpose,
  44 of 480 sweeps of a drawer with tubes in it were refused.
- **Two keys end an unsaved game at once.** Ctrl-C does, as NOTES.md says. So does Alt-Y when no word
  is typed, since it's read as Esc and then Y.

### What I tried
- 200 whole games (seeds 0 to 199) of the built program on a terminal, beside a model of my own, with
  best, random, wasteful and thrifty sales. Between sales came sweeps, hints, refused words, signs,
  other customers and the help page. The stars, clues, rack, drawer, bench, quotes, sweep messages,
  receipts, best sales and ledgers all agreed, through 436 sweeps and 48 walk-outs.
- A served customer who comes back alone, two walk-outs at once, and R and N at the ending.
- Screens from 0 by 0 to 1,000 by 500, resizing during play, and scrolling to every word of a book at
  seven sizes. At 70 by 24 and 80 by 20, things are cut off as README.md says, and the quote still shows.
- Random bytes, letters outside ASCII, Ctrl-Z and `fg`, a terminal that hangs up, and no terminal.
  Pasted text and a keypad's `*` in application mode do nothing.
- Negative, malformed and too-large seeds, and N after the largest one.
- README.md's count for the rent: of seeds 0 to 9,999, just 6650, 6716 and 8687 miss it.
