# Secondhand Neon

An anagram game played with the strokes of letters. You run a neon shop with no money for new
glass, so you take old signs apart into long bars, short bars, diagonals and curves, and spell each
customer a word on their theme. You have twelve orders to make the $850 rent.

    stet build
    tmp/main        # a new game
    tmp/main 1      # the game with seed 1

It looks best on a color terminal of at least 80 by 24, whose font has braille.

To try it, start seed 1, press Enter, and press 1 to take TAILOR apart. Type `onion`, and two tubes
stay dark. Press 2 to add SALON, and they light up. Enter sells the sign for $50, and the receipt
shows what would have paid more.

| Key | What it does |
|-|-|
| A to Z, Backspace | Spell a word from the book at the bottom of the screen, which ↑ and ↓ scroll |
| 1 to 4 | Take an old sign apart onto the bench, or put it together again |
| Enter | Sell the word |
| Space | Clear the word |
| ? | Mark the words that fit the bench, at the cost of this order's tip and bonus |
| Tab | Show the rules, and what each letter is made of |
| Esc | Clear the word, or quit if there's none |

A sign pays $10 a letter, a $10 tip for each kind of tube that it uses to the last one on the bench,
and $50 more if it leaves the bench bare. The drawer keeps three leftovers of each kind, and the
rack keeps your four newest signs. The rest is scrap, so take apart only what you need.

## What's proved
- Every tube that has come in is in the drawer, in an old sign, in a sold sign or recorded as scrap.
- The only glass that a sale brings in is that customer's trade-ins.
- A word sells exactly when it's in the waiting customer's book and the bench has all its tubes. The
  bench never has a tube that the shop doesn't.
- A refused word changes nothing in the shop, and a sale adds just its quote to the till.
- The waiting customer's book always has a word that you can build by taking your old signs apart.
  This rests on a check, made when the program is built, that each old sign can spell some word.
- Building a sign scraps no leftover that the drawer has room for, and an old sign is only pushed
  off the rack when that's full.

The proofs cover calls that return, and don't rule out a panic.

## What's only tested
The keys and all that's drawn, including that the dark tubes are just the missing ones, that each
letter is drawn with the tubes that it costs, and that the screen shows the true quote. So are the
sizes of tips and bonuses, that every trade-in reaches the rack, the receipt's best sale, and seeds.
That good play makes the rent is tested on twenty seeds, and isn't guaranteed for all.
