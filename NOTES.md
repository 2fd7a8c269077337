# Notes

## Rules that must always hold
1. No tube vanishes: each is in stock, in a sign or recorded as scrap. A sale keeps my leftovers and the
   buyer's trade-ins for the next order, and only scraps what has no room. A sweep only scraps the
   drawer's tubes, and never changes the till, an old sign, who's waiting or what they'll trade in.
2. I never get new glass. After opening day, tubes only arrive in a buyer's trade-ins.
3. My word is accepted exactly when it's on the chosen customer's theme and all its tubes are on the
   bench.
4. A refused word, choosing a customer, an arrival or a walk-out costs me nothing: none of them moves a
   tube or a dollar.
5. I'm never stuck: until the twelfth sale someone is always waiting, nobody waits twice over, and
   everyone waiting has a word that I can build now, counting the signs that are still whole.
6. The screen doesn't lie: a tube lights up exactly when I have it, and I'm paid what was quoted.
7. A star never lies and is never missing: with no hint, following its clue can earn the anagram
   bonus, and nobody without one can pay it.
8. With 16 colors, no text or tube is dark blue on black, or on a background of its own hue.
9. A tube that's wholly on the wall is drawn in one piece. Dots that touch at a corner are joined.
10. Opening and closing the help page leaves the book as it was, whatever keys I press on that page.

## Other rules
- Among equally long anagrams, a clue is for the fewest signs, and then the lowest hook numbers, so 1
  and 4 come before 2 and 3. Taking signs apart or taking a hint changes no star or clue.
- The receipt's best sale is from the stock at the sale, with no hint and no further sweeping. If the
  sale that was made paid as much, it says "Yours!" instead.
- Among best sales that pay the same, the receipt names the one with the fewest tubes apart, then the
  leftmost customer, then the one that spares the newest sign in which they differ, so hooks 2 and 3
  come before 1 and 4, and then the word that's first in the alphabet.
- A receipt's "Scrapped" leaves out swept tubes, and its ledger counts them. It names anyone who walked
  out.
- What `*` did is shown in place of the bottom row of keys until the next key, whatever that is. A
  refused sweep names the leftmost customer who needs the drawer.
- Trade-ins go by the count of arrivals, so someone who walks out and arrives again brings those of
  their new turn.
- After a hint, the words that fit come first in the book. The book goes back to its top whenever
  its list changes, and otherwise keeps its place.
- At 80 columns the bench draws up to 19 tubes of a kind. A longer row ends in "…", beside its count.
- With 16 colors, quiet text, dark tubes and all borders are gray, even the quit dialog's, and the wall
  is plain black. The four kinds of tube have four different colors.
- A dark tube is thinner than a lit one, so that they differ without color.
- The ending is EVICTED for takings under $1,000, and OPEN from there until FAMOUS. There, N starts the
  next seed and R replays this one. After the largest seed comes the smallest.
- Ctrl-H is Backspace, since some terminals send it that way. Ctrl-U clears the word. Alt-Y counts as
  Esc and then Y, so it can quit at once. Pasted text is ignored.
- The seed that's printed on quitting is the current game's. It goes to standard output once the terminal
  is put back, as in "Seed 987654." The exit status is 0 for Esc, and 130 for Ctrl-C. A signal from
  outside, such as SIGTERM, prints no seed.
