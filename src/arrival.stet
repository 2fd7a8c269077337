// Who arrives at the counter next.
import random { Rng }
import ./anagram { has_anagram, has_star }
import ./order { Order, can_serve }
import ./stock { Stock }
import ./tubes { Tubes }
import ./vocabulary { Theme }
import ./word { Word }

// A theme with this many words in reach gives the player a real choice.
const fair_choice = 6

// Picks a theme that has a word within reach, and isn't `waiting`. It prefers one that hasn't been
// `served`, then one with a choice of words, and then one with a star. Returns none if the place
// stays vacant.
pub fn choose_theme(
  themes: [Theme],
  stock: Stock,
  served: [Text],
  waiting: [Order],
  edit rng: Rng,
) -> Theme? {
  claim match result {
    some(theme) => is_next(themes, stock, served, waiting, theme)
    none => nobody_may_come(themes, stock, served, waiting)
  }

  available = stock.on_hand()

  // Each arrival shuffles all of them, and a vacancy shuffles none. That draws the same numbers
  // however the game has gone, so that a seed always brings the same trade-ins.
  if not themes.any(theme => is_candidate(theme, available, served, waiting)) { return none }
  var shuffled = copy themes
  rng.shuffle(edit shuffled)

  candidates = shuffled.filter(theme => is_candidate(theme, available, served, waiting))
  best: read Theme? = candidates.max_by(theme => priority(stock, served, theme))
  prove every theme in themes {
    if may_come(stock, served, waiting, theme) { candidates.has(theme) }
  }

  prove if best is some(found) {
    every theme in candidates { not comes_before(stock, served, theme, found) }
  }

  best
}

fn priority(stock: Stock, served: [Text], theme: Theme) -> (Bool, Int, Bool) {
  claim result.0 == not served.has(theme.name) and result.1 == min(words_in_reach(stock, theme), 6)
  claim result.2 == has_anagram(stock, theme)

  available = stock.on_hand()
  in_reach = theme.words.count(each => available.covers(each.tubes))
  (not served.has(theme.name), min(in_reach, fair_choice), has_star(stock, theme))
}

fn is_candidate(theme: Theme, available: Tubes, served: [Text], waiting: [Order]) -> Bool {
  theme.is_within_reach(available)
    and not waiting.any(each => each.theme.name == theme.name)
    and (waiting.is_empty() or not served.has(theme.name))
}

spec fn may_come(stock: Stock, served: [Text], waiting: [Order], theme: Theme) -> Bool {
  can_serve(stock, theme)
    and (every each in waiting { each.theme.name != theme.name })
    and if served.has(theme.name) { waiting.size == 0 }
}

pub spec fn nobody_may_come(
  themes: [Theme],
  stock: Stock,
  served: [Text],
  waiting: [Order],
) -> Bool {
  every theme in themes { not may_come(stock, served, waiting, theme) }
}

// Whether this customer may come, and nobody else who may has a better right to.
pub spec fn is_next(
  themes: [Theme],
  stock: Stock,
  served: [Text],
  waiting: [Order],
  theme: Theme,
) -> Bool {
  themes.has(theme) and may_come(stock, served, waiting, theme) and every other in themes {
    if may_come(stock, served, waiting, other) { not comes_before(stock, served, other, theme) }
  }
}

// A new customer comes first, then one with more words in reach, up to six, and then a star.
spec fn comes_before(stock: Stock, served: [Text], one: Theme, other: Theme) -> Bool {
  if served.has(one.name) != served.has(other.name) { return served.has(other.name) }
  lead = min(words_in_reach(stock, one), 6) - min(words_in_reach(stock, other), 6)
  lead > 0 or (lead == 0 and has_anagram(stock, one) and not has_anagram(stock, other))
}

spec fn words_in_reach(stock: Stock, theme: Theme) -> Int {
  theme.words.count(each => stock.holds(each.tubes))
}
