# Secondhand Neon

Secondhand Neon is a word game for the terminal. You run a neon shop with no money for new glass, so
you take old signs apart and spell new words from their tubes. You have twelve sales in which to make
the $1,000 rent. Takings of $1,250 make you FAMOUS, and $1,400 make you a LEGEND.

Each capital letter is made from four kinds of tube: long bars, short bars, diagonals and curves. An
**anagram** here is a word that uses exactly the same tubes, whatever its letters. DISK is an anagram
of MOP, because each takes three long bars, two diagonals and three curves. You can sell a word that
leaves tubes over, but an anagram earns a bonus.

## Make your first sale
Build the game, and start it with the seed 4:

    stet build
    tmp/main 4

1. Press Enter to close the page of rules. Your first customer, Wanda Farr, wants a word about travel.
2. Type `tram`. The word appears on the wall, but it stays dark, because you have no loose tubes yet.
3. Press 1 to take the old sign MART apart. TRAM lights up, and the screen says that it
   "sells for $40 + $40 tip + $50 anagram bonus".
4. Press Enter to sell it. The till now has $130, and the receipt says "Yours! Nothing would have paid
   more."
5. Press Enter to go on to the next customer.

A **seed** is a number that fixes a game, so that you can replay it or share it. Run `tmp/main` by
itself to get a new one. Nothing is saved, but the program prints the seed when you quit.

The game looks best on a terminal that has at least 256 colors and a font with braille. With 16 colors,
the signs have no glow. On a screen smaller than 80 by 24 it plays on, but things are cut off.

## How to play
These are the parts of the shop:
- The **rack** holds your old signs on four numbered **hooks**, oldest first. You start with three signs.
- The **drawer** holds the tubes that were left over from earlier sales. It starts empty, and its tubes
  are counted above the wall, on the right.
- The **bench** has the tubes that you can spell with, which are all those in the drawer and in the
  signs that you've taken apart.
- The **counter** is where up to three customers wait, from left to right in order of arrival.
- Each customer's **book** lists the words on their theme, and they buy no others. The chosen
  customer's book is at the bottom of the screen. A word is **in reach** if you could build it with all
  your old signs apart.
- A customer's **trade-ins** are the old signs that they'll give you when they buy.
- The **scrap** is the tubes that you've lost for good.

| Key | What it does |
|-|-|
| ← and → | Choose a customer. |
| A to Z, and Backspace | Spell a word. |
| ↑ and ↓ | Scroll the book. |
| 1 to 4 | Take the sign on that hook apart, or put it together again. |
| Enter | Sell the word to the chosen customer. |
| Space | Clear the word. |
| ? | Take a hint. |
| `*` | Sweep the drawer into the scrap. |
| Tab | Show the rules, and what each letter is made of. |
| Esc | Clear the word, or quit if there's none. It asks first if you've made a sale and haven't reached the ending. |
| Ctrl-C | Quit without asking. |

**Pay.** A word pays $10 a letter, and a $10 tip for each kind of tube that it uses to the last one on
the bench. An anagram leaves the whole bench bare, and pays a bonus of $50 too.

**Choosing.** Each order starts with the leftmost customer chosen. Choosing another is free, and keeps
your word and the signs that are apart.

**Stars.** A customer has a ★ when their book has an anagram of the drawer plus some of your old signs,
or of the drawer alone. Choose them for a free clue, such as "Anagram: 6 letters from SPA + BAR". The
clue is for the longest such word.

**Hints.** A hint marks the words that fit the bench, in the book of whoever is chosen. It lasts until
the next sale, and costs that sale's tip and bonus, whoever buys.

**Sweeping.** The drawer's tubes are always on the bench, where they can spoil a tip or an anagram. A
sweep throws them all out, so a star or a clue may change. It's free, asks no question and can't be
taken back. It's refused if it would leave anyone at the counter with no word in reach.

**After a sale.** A sale uses up every sign that's apart, even one whose tubes the word didn't need.
The drawer keeps three leftovers of each kind, and the rack keeps your four newest signs, counting the
buyer's trade-ins. The rest is scrap, so take apart only what you need. The receipt names the best sale
that you could have made to anyone who was waiting.

**Walk-outs.** Anyone who is left with no word in reach after a sale walks out with their trade-ins.
They still count as new, and may arrive again.

**Arrivals.** The empty places then fill one at a time, from the customers who have a word in reach.
Those with more words in reach come first, counting up to six, and then those with a star. The seed
settles ties. Someone you've served only comes back if the counter would otherwise be empty, so a place
may stay vacant. Every third arrival brings two trade-ins, and the others bring one. After the twelfth
sale, nobody walks out or arrives.

## What's proved
`stet prove` checks these statements for every possible game. They're about the shop itself. That each
key does the right thing, and that the screen shows the shop truly, is only tested.

- **No tube is lost.** Every tube that has come in is in the drawer, in an old sign, in a sold sign or
  recorded as scrap.
- **There's no new glass.** The shop opens with three whole signs and nothing else. After that, the only
  glass that comes in is each buyer's trade-ins.
- **The right words sell.** A word sells exactly when it's in the chosen customer's book and the bench
  has all its tubes. A refused word changes nothing in the shop, and stays as it was typed.
- **The quote is true.** A sale pays just what was quoted, at the prices above, and scraps just the
  tubes that the quote said it would. The receipt records those same amounts. The till never goes below
  $0, or above $180 for each sign sold.
- **A sale only scraps what has no room.** The drawer keeps the leftovers, up to three of each kind. The
  rack keeps the four newest of the whole signs and the trade-ins, in order.
- **You're never stuck.** Until the twelfth sale, one to three customers wait, no two have the same
  theme, and each has a word in reach. This rests on checks, made when the program is built, that there
  are at least three old signs, that each can spell some word, and that no word is too long to type.
- **Customers come and go by the rules.** After each sale but the twelfth, just those with no word in
  reach walk out. The others keep their order and their trade-ins, and the leftmost is chosen. Each
  arrival is one whom the rules above put first, and brings the right number of trade-ins. A place only
  stays vacant if nobody may come. Someone you've served only comes back if no new customer can be
  served, and then waits alone.
- **A star never lies, and is never missing.** A customer has a star and a clue exactly when the drawer
  and some choice of old signs make an anagram in their book, whichever signs are apart. With no hint
  and just the clue's signs apart, a word of the clue's length sells with the bonus, and no anagram in
  reach is longer. Nobody without a star pays the bonus.
- **A hint costs one sale's tip and bonus.** It costs the next sale's, whoever buys and whichever signs
  you then take apart, and no later sale's.
- **Choosing a customer is free.** It changes nothing in the glass, the till, the hint or the typed
  word, nor who's waiting.
- **A sweep only moves the drawer's tubes into the scrap.** It goes through exactly when the drawer has
  a tube and everyone waiting has a word that the old signs alone can build. Otherwise nothing in the
  shop changes. It never changes the till, the old signs or which of them are apart, the typed word, the
  hint, who's waiting, their trade-ins or who's chosen.
- **The lit tubes are counted rightly.** No more of a kind light up than there's glass for, and no fewer
  while the word needs them. That the count starts from your word and your bench is only tested.
- **Selling a word or refusing it never crashes,** short of a count of 2^56 tubes. No proof rules out a
  crash anywhere else, such as in making the receipt.

A few more rules are checked as the program runs, wherever the compiler can't prove them, and breaking
one is a panic. A word has only capital letters, a sign that's taken apart is on the rack, a customer
who's chosen is at the counter, and no count overflows.

## What's only tested
`stet test --scripts` runs the tests.

- **The keys and the screens agree with a plain model of the shop.** src/app.tests plays whole games by
  their keys at 80 by 24. It compares the counter with its stars and clues, the book and its marks, the
  lit tubes, the rack, the drawer, the bench, the quote, a sweep's message, the receipt and the ending.
- **Nothing would have paid more than the receipt's best sale.** The model checks that, and how ties
  fall, both among best sales and among equally long anagrams for a clue.
- **The other keys work.** Tests cover scrolling, the help page, quitting, pasted text, that `*` only
  works in the workshop, and the forms in which terminals send a key. A player who keeps opening the
  help page, and pressing keys on it, sees the same book as one who doesn't.
- **Other sizes of screen work.** On one seed, a larger screen is checked to show the same text. On a
  smaller one, tests only show that a game can be played through.
- **The game is legible with 16 colors.** Every frame of whole games is read back from such a terminal.
- **Tubes are unbroken.** Each tube of each letter is painted alone, lit and dark, from one cell up to
  full size, and at random moments of a sale's animation.
- **The letters and the words are sound.** Each letter is drawn with the tubes that it costs, no old
  sign is in a book, and no two themes have the same name.
- **A seed repeats its game.** Its nth arrival brings the same trade-ins however it's played, and two
  seeds have their signs written out in the tests. Leaving from each screen, by Esc and by Ctrl-C,
  prints the seed.
- **The rent can be made.** Taking the best sale each time, and never sweeping, makes it on all the
  seeds from 0 to 999. In one longer run of `best_takings` in src/offer.tests, up to seed 9,999, it only
  missed on 6650, 6716 and 8687.
