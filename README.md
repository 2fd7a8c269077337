# Secondhand Neon

An anagram game played with the strokes of letters. You run a neon shop with no money for new
glass, so you take old signs apart into long bars, short bars, diagonals and curves, and spell each
customer a word on their theme. You have twelve orders to make the $1,000 rent.
Takings of $1,250 make you FAMOUS, and $1,400 a LEGEND.

    stet build
    tmp/main        # a new game
    tmp/main 1      # the game with seed 1

It looks best on a terminal with 256 colors or more, whose font has braille. With 16 colors, the signs
have no glow. Below 80 by 24 it plays on, but things are cut off.

To try it, start seed 4 and press Enter. Wanda Farr has a star, and her clue is "4 letters from MART".
Type `tram`, and its tubes stay dark. Press 1 to take MART apart, and they light up. Enter sells the
sign for $130, and the receipt says whether anything would have paid more.

| Key | What it does |
|-|-|
| ← and → | Choose a customer |
| A to Z, Backspace | Spell a word from the book at the bottom of the screen, which ↑ and ↓ scroll |
| 1 to 4 | Take an old sign apart onto the bench, or put it together again |
| Enter | Sell the word to the chosen customer |
| Space | Clear the word |
| ? | Mark the words that fit the bench, in the book of whoever is chosen, until the next sale. It costs that sale's tip and bonus, whoever buys |
| `*` | Sweep the drawer into the scrap |
| Tab | Show the rules, and what each letter is made of |
| Esc | Clear the word, or quit if there's none. It asks first if that would throw away a sale |
| Ctrl-C | Quit without asking |

Alt-Y counts as Esc and then Y, so it can quit at once too. Pasted text is ignored. When you leave by
Esc or Ctrl-C, the program prints the game's seed, as in "Seed 987654.", so you can start it again.

A sign pays $10 a letter, a $10 tip for each kind of tube that it uses to the last one on the bench,
and $50 more if it leaves the bench bare. The drawer keeps three leftovers of each kind, and the
rack keeps your four newest signs. The rest is scrap, so take apart only what you need.

**Sweeping.** The drawer's tubes are counted above the sign, on the right. They're always on the bench,
where they can spoil a tip or an anagram, and `*` throws them all out. That's free, asks no question
and can't be taken back, and a star may come or go. It's refused if anyone who's waiting would be left
with no word that you could build from your old signs. Nobody walks out for a sweep.

## The counter
Up to three customers wait, left to right in order of arrival, each with a theme and trade-ins. The
request, the book and the quote are the chosen one's. Choosing is free, and keeps your word and the
signs that are apart. Each order starts with the leftmost chosen.

**Stars.** A customer has a ★ when the drawer plus some of your old signs, or none, is just the tubes
of a word in their book. Choose them for a free clue, such as "Anagram: 6 letters from SPA + BAR". It's
for the longest such word, then the fewest signs, then the lowest hook numbers.

**After a sale,** only the buyer's trade-ins come in. Anyone whose book now has no word that you could
build, counting your whole signs, walks out with their trade-ins. They still count as new, and may
arrive again. The receipt names them, and the best sale to anyone who was waiting.

**Arrivals** then fill the empty places one at a time, from those with a word that you could build.
More words in reach come first, counting up to six, and then a star. The seed settles ties. Someone
you've served only comes if the counter would otherwise be empty, so a place may stay vacant. Every
third arrival brings two signs. After the twelfth sale, nobody walks out or arrives.

**The rent.** Taking the receipt's best sale each time, and never sweeping, makes it on 9,997 of the
10,000 seeds from 0 to 9,999. It misses on 6650, 6716 and 8687.

## What's proved
The proofs are about the shop itself. That each key does the right thing, and that the screen shows
the shop truly, is only tested. The numbers are those of the rules in NOTES.md.

1. Every tube that has come in is in the drawer, in an old sign, in a sold sign or recorded as scrap.
2. The shop opens with three whole signs and no other glass. After that, glass only comes in at a
   sale, and is just the buyer's trade-ins.
3. A word sells exactly when it's in the chosen customer's book and the bench has all its tubes.
   The bench is just the drawer and the signs that are apart.
4. A refused word changes nothing in the shop, and stays as it was typed.
5. Until the twelfth sale, one to three customers wait, and no two have the same theme. Each one's
   book has a word that you can build by taking your old signs apart.
   This rests on checks, made when the program is built, that there are at least three old signs,
   that each can spell some word, and that no word is too long to type.
6. After a sale, the drawer has the leftovers, up to three of each kind. The rack has the four newest
   of the whole signs and the trade-ins, in order. The scrap grows by just the rest.
7. A sale pays just what was quoted, at the prices above, and scraps just the tubes that the quote
   said it would. The receipt records those same amounts. For the lit tubes, only the counting is
   proved: no more of a kind light up than there's glass for, and no fewer while the word needs them.
   That it counts from your word and your bench is only tested.
8. A customer has a star and a clue exactly when the drawer and some choice of old signs make an
   anagram in their book, whichever signs are apart. With no hint and just the clue's signs apart, a
   word of the clue's length sells with the bonus, and no anagram in reach is longer. Nobody without
   a star pays the bonus. Which of several equally long anagrams the clue is for is only tested.
9. Choosing a customer changes nothing in the stock, the till, the hint or the typed word, nor who's
   waiting. Walk-outs and arrivals only happen in a sale, which moves just what 2, 6 and 7 say.
10. A sweep empties the drawer, and the scrap grows by just those tubes, kind by kind. It goes through
    exactly when the drawer has a tube and everyone waiting has a word that the old signs alone can
    build. Otherwise nothing in the shop changes.
11. A sweep changes nothing in the till, the old signs, who's waiting or their trade-ins, nor the typed
    word, which signs are apart, the hint or who's chosen.

These are proved too:
- A hint costs the next sale's tip and bonus, whoever buys and whichever signs you then take apart,
  and no later sale's.
- After each sale but the twelfth, just those with no word in reach walk out. The others keep their
  order and their trade-ins, and the leftmost is chosen.
- On opening day and after those sales, each arrival is one whom the rules above put first, and a
  place only stays vacant if nobody may come. Every third arrival brings two signs, and the others
  bring one.
- Someone you've already served only comes back if no new customer can be served, and then waits
  alone.
- The till never goes below $0, or above $180 for each sign sold.
- Selling a word or refusing it never crashes, short of a count of 2^56 tubes. No proof rules out a
  crash anywhere else, such as in making the receipt.

## What's only tested
- **The receipt's best sale,** and that nothing would have paid more.
- **The keys and all that's drawn.** src/app.tests plays whole games by their keys at 80 by 24, beside
  a plain model of the shop. It compares the counter with its stars and clues, the book and its marks,
  the lit tubes, the rack, the drawer, the bench, the quote, a sweep's message, the receipt with its
  best sale and walk-outs, and the ending. Other tests cover scrolling, the help page, quitting, that
  `*` only works in the workshop, and the forms in which terminals send a key. On one seed, a larger
  screen is checked to show the same text. On a smaller one, tests only show that a game can be played
  through.
- **The colors (rule 12).** Every frame of whole games is read back from a terminal with 16 colors.
- **Unbroken tubes (rule 13).** Each tube of each letter is painted alone, lit and dark, from one cell
  up to full size, and at random moments of a sale's flight.
- **The book's place (rule 14).** A player who keeps opening the help page, and pressing keys on it,
  sees the same as one who doesn't.
- **The letters and the words.** Each letter is drawn with the tubes that it costs, no old sign is in
  a book, and no two themes have the same name.
- **Seeds.** One repeats its game, and its nth arrival brings the same trade-ins however it's played.
  Two seeds are checked against what they brought when there was one customer at a time. Leaving from
  each screen, by Esc and by Ctrl-C, prints the seed.
- **The rent.** The tests play the best sale each time on seeds 0 to 999, which all make it. The count
  for 10,000 seeds is from one run of `best_takings` in src/offer.tests.

## What's checked as it runs
A word has only capital letters, a sign that's taken apart is on the rack, a customer who's chosen is
at the counter, and no count overflows. Wherever the compiler can't prove one of these, breaking it
is a panic.
