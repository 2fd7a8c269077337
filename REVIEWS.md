# Reviews

## 2027-01-08, at d76dd03
One small bug. I found no wrong price, lost tube, false star, dead end or panic.

### Bug: the help page loses your place in the book
- **Input:** on a terminal of 80 by 24, run `tmp/main 1`. Press Enter, ↓ three times, and Tab twice.
- **Right answer:** the book still shows its last three rows, from "level ludo mahjong" to "yoyo".
  NOTES.md says that it "goes back to its top whenever its list changes, and otherwise keeps its
  place", and its list hasn't changed. Tab is how a player looks up the letters of a word that
  they've just scrolled to.
- **What it did:** the book is back at its top, "ace archery ball". Only the place is lost. Opening
  and closing Esc's question does keep it.

### For the owner to decide
- **`*` is sometimes refused,** though the ticket has it always sweep. On seed 17, sell ANORAK from all
  three signs, leave the receipt and press `*`: "Not swept: Madame Zora would have no word in reach."
  This is the open question in NOTES.md. It isn't rare: in my games, many of them wasteful on purpose,
  44 of 480 sweeps of a drawer with tubes in it were refused.
- **Two keys end an unsaved game at once.** Ctrl-C does, as NOTES.md says. So does Alt-Y when no word
  is typed, since it's read as Esc and then Y.

### What I tried
- 200 whole games (seeds 0 to 199) of the built program on a terminal, beside a model of my own, with
  best, random, wasteful and thrifty sales. Between sales came sweeps, hints, refused words, signs,
  other customers and the help page. The stars, clues, rack, drawer, bench, quotes, sweep messages,
  receipts, best sales and ledgers all agreed, through 436 sweeps and 48 walk-outs.
- A served customer who comes back alone, two walk-outs at once, and R and N at the ending.
- Screens from 0 by 0 to 1,000 by 500, resizing during play, and scrolling to every word of a book at
  seven sizes. At 70 by 24 and 80 by 20, things are cut off as README.md says, and the quote still shows.
- Random bytes, letters outside ASCII, Ctrl-Z and `fg`, a terminal that hangs up, and no terminal.
  Pasted text and a keypad's `*` in application mode do nothing.
- Negative, malformed and too-large seeds, and N after the largest one.
- README.md's count for the rent: of seeds 0 to 9,999, just 6650, 6716 and 8687 miss it.

## 2027-01-08, at b8c0b76
A second look at the same code. One more small bug, which is only in the drawing. The help page still
loses the book's place.

### Bug: a lit C or G is drawn as broken glass
- **Input:** run `tmp/main 1`. Press Enter, 3 and C. Then press Space and G.
- **Right answer:** each has one unbroken curve. The bench counts one, and README.md says that "Each
  letter is drawn with the tubes that it costs".
- **What it did:** whole rows of dots are missing from the curve, so C is in five separate pieces and
  G is in six. C's left side reads `⠶`, `⣛`, `⣭`, where O's is `⣿`. The other 24 letters have no such
  breaks. It's the same at 80 by 24 and at 160 by 50. The letters can still be read, and no count or
  price is wrong.

### For the owner to decide
- **With 16 colors, the gray text is dark blue on black.** Run `env -u COLORTERM TERM=xterm tmp/main 1`,
  and press Enter, 2 and `?`. The rent, what each key does, the other customers' trade-ins and the
  book's unmarked words all come in that pair, which many palettes make hard to read. `TERM=screen` and
  `TERM=linux` get the same colors. With 256 colors or `NO_COLOR=1`, that doesn't happen.
- **A new game only shows its seed at the ending.** So someone who ran plain `tmp/main`, and quits or
  presses Ctrl-C before then, can't even start that game again.

### What I tried
- 300 whole games of the built program, three on each of 100 seeds, most of them between 10,000 and
  1,000,000, with R between games. A model of my own agreed with the order of 4,267 arrivals, with 26
  counters that had a vacancy, and with the till. Each replay brought the same trade-ins, however it
  was played.
- In those games, the book's list, hint marks and place after each of 50,400 random keys, End and
  Page Up among them. Also the help page, Esc's question and stray keys while the tubes were flying.
- All 942 words on the wall with no color, from 16 benches each. A different number of lit tubes always
  gave a different picture. No rack, even with the same sign twice, has a clue too long for its row.
- The ticket's six cases. Seeds 6650, 6716 and 8687 can all make the rent with other sales.
- Several kinds of terminal, redirected input and output, Enter as CR LF and from the keypad, and Esc
  with another key right behind it. SIGTERM, SIGINT, SIGQUIT and SIGHUP during a sale's flight all put
  the terminal back.
- The flight takes 1.5 seconds even at 400 by 120, and the program then uses no CPU. It has 4 MB of
  memory after 20,000 keys.
