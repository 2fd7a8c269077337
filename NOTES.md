# Notes

## Open questions
None.

## Rules that must always hold
1. No tube vanishes or comes from nowhere: each is in stock, in a sign or recorded as scrap.
2. I never get new glass. After opening day, tubes only arrive in a buyer's trade-ins.
3. My word is accepted exactly when it's on the chosen customer's theme and all its tubes are on the
   bench.
4. A word that's refused costs me nothing.
5. I'm never stuck: until the twelfth sale someone is always waiting, nobody waits twice over, and
   everyone waiting has a word that I can build now, counting the signs that are still whole.
6. My leftovers and the buyer's trade-ins are there for the next order. Only what has no room, or
   what I sweep out, is scrapped.
7. The screen doesn't lie: a tube lights up exactly when I have it, and I'm paid what was quoted.
8. A star never lies and is never missing: with no hint, following its clue can earn the anagram
   bonus, and nobody without one can pay it.
9. Choosing a customer, an arrival or a walk-out never moves a tube or a dollar.
10. A sweep moves only the drawer's tubes, and each one that it moves is recorded as scrap.
11. A sweep never changes the till, an old sign, who's waiting or what they'll trade in.
12. With 16 colors, no text or tube is dark blue on black, or on a background of its own hue.
13. A tube that's wholly on the wall is drawn in one piece. Dots that touch at a corner are joined.
14. Opening and closing the help page leaves the book as it was, whatever keys I press on that page.

## Other rules
- The shop opens with three old signs and an empty drawer.
- Up to three customers wait, in order of arrival. Choosing one is free, and keeps the typed word and
  the signs that are apart. Each order starts with the leftmost chosen.
- A clue is for the longest anagram, then the fewest signs, then the lowest hook numbers, so 1 and 4
  come before 2 and 3. Taking signs apart or taking a hint changes no star or clue, but a sweep may.
- In the workshop, `*` sweeps the whole drawer into the scrap, for free and for good. It keeps the
  typed word, the signs that are apart, any hint and the chosen customer.
- A sweep that would leave anyone waiting with no word in reach changes nothing, and the screen names
  the leftmost of them. Nobody walks out for a sweep.
- What `*` did is shown in place of the bottom row of keys until the next key, whatever that is.
- A receipt's "Scrapped" leaves out swept tubes, and its ledger counts them. Its best sale is from the
  stock at the sale, with no further sweeping.
- After a sale, anyone with no word in reach walks out with their trade-ins, and still counts as new.
  Then the empty places fill. After the twelfth sale, nobody walks out or arrives.
- Arrivals come one at a time, from those who aren't waiting and have a word in reach. Someone already
  served only comes if the counter would otherwise be empty. More words in reach come first, counting
  up to six, and then a star. The seed settles ties.
- A seed fixes the opening signs, and what its nth arrival brings: two signs for every third, and
  otherwise one. So someone who walks out and arrives again brings the trade-ins of their new turn.
- A sale uses up every sign that's apart, even one whose tubes the word didn't need.
- At 80 columns the bench draws up to 19 tubes of a kind. A longer row ends in "…", beside its count.
- With 16 colors, quiet text, dark tubes and all borders are gray, even the quit dialog's, and the wall
  is plain black, with no glow. The four kinds of tube have four different colors.
- A dark tube is thinner than a lit one, so that they differ without color.
- No old sign is in any book, so none can be sold again as it is.
- A hint lasts until the next sale, and costs its tip and bonus, whoever buys.
- After a hint, the words that fit come first in the book. The book goes back to its top whenever
  its list changes, and otherwise keeps its place.
- The receipt's best sale covers everyone who was waiting, and names the customer. If the sale that
  was made paid as much, it says "Yours!" instead. Among equals, it takes the one that takes the fewest
  tubes apart, and then the leftmost customer.
- Takings under $1,000 end in EVICTED. $1,000 earns OPEN, $1,250 FAMOUS and $1,400 LEGEND.
- After the last order, N starts the next seed and R replays this one.
- Ctrl-H is Backspace, since some terminals send it that way. Ctrl-U clears the word.
- Nothing is saved. Esc asks first if a game has sales in it, until its ending is shown. Ctrl-C
  doesn't ask.
- Leaving by Esc or Ctrl-C, from any screen, puts the terminal back and then prints the current game's
  seed on standard output, as in "Seed 987654." The exit status is 0 for Esc, and 130 for Ctrl-C.
  A signal from outside, such as SIGTERM, prints no seed.
