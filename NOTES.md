# Notes

## Open questions
- Does "a word you can currently build" count old signs that are still whole? Here it does, since
  taking one apart is free, and can be undone until the sale.
- The spec doesn't say what becomes scrap, or how a game ends. Here the shop has limited room, and
  a game is twelve orders to make the rent.
- Should a terminal under 80 by 24 be refused? Here the game goes on, and cuts off what doesn't fit.
  At 60 columns, that's part of the chart of letters and the words "apart" and "whole". At 40, it's
  the till too. At 12 rows there's no sign and no book. The alternative is to ask for a larger window.

## Rules that must always hold
1. No tube vanishes or comes from nowhere: each is in stock, in a sign or recorded as scrap.
2. I never get new glass. After opening day, tubes only arrive in customers' trade-ins.
3. My word is accepted exactly when it's on the customer's theme and all its tubes are on the bench.
4. A word that's refused costs me nothing.
5. I'm never stuck: each customer's theme has a word that I can build from what I have now.
6. My leftovers and the trade-ins are there for the next order. Only what has no room is scrapped.
7. The screen doesn't lie: a tube lights up exactly when I have it, and I'm paid what was quoted.

## Other rules
- The shop opens with three old signs and an empty drawer.
- Each customer trades in one sign, and every third brings two. They're handed over after the sale.
- A sale uses up every sign that's apart, even one whose tubes the word didn't need.
- No old sign is in any book, so none can be sold again as it is.
- After a hint, the words that fit come first in the book. The book goes back to its top whenever
  its list changes, and otherwise keeps its place.
- A customer only comes back if no new one can be served. Among those left, one with six or more
  words in reach comes first.
- A seed fixes the opening signs and the trade-ins. The customers also depend on what's in stock.
- Takings under $850 end in EVICTED. $850 earns OPEN, $1,000 FAMOUS and $1,100 LEGEND.
- After the last order, N starts the next seed and R replays this one.
- Ctrl-H is Backspace, since some terminals send it that way. Ctrl-U clears the word.
- Nothing is saved. Esc asks first if a game has sales in it, until its ending is shown. Ctrl-C
  doesn't ask.
