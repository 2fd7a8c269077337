# Secondhand Neon

An anagram game played with the strokes of letters. You run a neon shop with no money for new
glass, so you take old signs apart into long bars, short bars, diagonals and curves, and spell each
customer a word on their theme. You have twelve orders to make the $850 rent.

    stet build
    tmp/main        # a new game
    tmp/main 1      # the game with seed 1

It looks best on a color terminal of at least 80 by 24, whose font has braille.

To try it, start seed 1, press Enter, and press 1 to take TAILOR apart. Type `onion`, and two tubes
stay dark. Press 2 to add SALON, and they light up. Enter sells the sign for $50, and the receipt
shows what would have paid more.

| Key | What it does |
|-|-|
| A to Z, Backspace | Spell a word from the book at the bottom of the screen, which ↑ and ↓ scroll |
| 1 to 4 | Take an old sign apart onto the bench, or put it together again |
| Enter | Sell the word |
| Space | Clear the word |
| ? | Mark the words that fit the bench, at the cost of this order's tip and bonus |
| Tab | Show the rules, and what each letter is made of |
| Esc | Clear the word, or quit if there's none |

A sign pays $10 a letter, a $10 tip for each kind of tube that it uses to the last one on the bench,
and $50 more if it leaves the bench bare. The drawer keeps three leftovers of each kind, and the
rack keeps your four newest signs. The rest is scrap, so take apart only what you need.

## What's proved
The numbers are those of the rules in NOTES.md.

1. Every tube that has come in is in the drawer, in an old sign, in a sold sign or recorded as scrap.
2. The shop opens with three whole signs and no other glass. After that, glass only comes in at a
   sale, and is just that customer's trade-ins.
3. A word sells exactly when it's in the waiting customer's book and the bench has all its tubes.
   The bench is just the drawer and the signs that are apart.
4. A refused word changes nothing in the shop, and stays as it was typed.
5. The waiting customer's book always has a word that you can build by taking your old signs apart.
   This rests on checks, made when the program is built, that there are at least three old signs,
   that each can spell some word, and that no word is too long to type.
6. After a sale, the drawer has the leftovers, up to three of each kind. The rack has the four newest
   of the whole signs and the trade-ins, in order. The scrap grows by just the rest.
7. A sale adds just its quote to the till, at the prices above, and scraps just what was worked out
   beforehand. The receipt is given those same amounts. Of the strokes that the painter is handed, it
   marks as many of each kind as lit as it's told there's glass for. Handing it the right word and the
   bench, and putting any of this on the screen, is only tested.

These are proved too:
- A hint costs its own order's tip and bonus, whichever signs you then take apart, and no later one's.
- There are twelve customers. Every third brings two signs, and the others bring one.
- A customer only comes back if no new one can be served.
- A customer with under six words in reach of your whole stock only comes if nobody as new has more.
- The till never goes below $0, or above $180 for each sign sold.
- Selling a word or refusing it never panics, short of a count of 2^56 tubes. That doesn't cover
  making the receipt.

The other proofs cover calls that return, and don't rule out a panic. All of them stop short of the
keys and the screen.

## What's only tested
- **The keys and all that's drawn.** src/app.tests plays whole games by their keys at 80 by 24, beside
  a plain model of the shop. It compares the customer, the book and its marks, the lit tubes, the rack,
  the bench, the quote, the receipt with its best sale, and the ending. Other tests cover scrolling,
  the help page, quitting, and the forms in which terminals send a key. On one seed, a larger screen
  is checked to show the same text. On a smaller one, tests only show that a game can be played through.
- **The letters and the words.** Each letter is drawn with the tubes that it costs, no old sign is in
  a book, and no two themes have the same name.
- **Seeds.** One repeats its game, and brings the same trade-ins however it's played.
- **The rent.** That taking the best sale each time makes it is tested on 22 seeds, and isn't
  guaranteed for all. Two of them paid the least, just $850, in a run of seeds 0 to 999,999.

## What's checked as it runs
A word has only capital letters, a sign that's taken apart is on the rack, and no count overflows.
Wherever the compiler can't prove one of these, breaking it is a panic.
