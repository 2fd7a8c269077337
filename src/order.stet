// Who comes in next.
import random { Rng }
import ./anagram { has_anagram, has_star }
import ./stock { Stock }
import ./tubes { Tubes }
import ./vocabulary { Theme }
import ./word { Word }

// A theme with this many words in reach gives the player a real choice.
const fair_choice = 6

// The trade-ins are handed over when the order is filled.
pub data Order { theme: Theme, trade_ins: List<Word> }

// Picks a theme that has a word within reach, and isn't `waiting`. It prefers one that hasn't been
// `served`, then one with a choice of words, and then one with a star. Returns none if the place
// stays vacant.
pub fn choose_theme(
  themes: [Theme],
  shop: Stock,
  served: [Text],
  waiting: [Order],
  edit rng: Rng,
) -> Theme? {
  claim match result {
    some(theme) => is_next(themes, shop, served, waiting, theme)
    none => nobody_may_come(themes, shop, served, waiting)
  }

  available = shop.on_hand()

  // Each arrival shuffles all of them, and a vacancy shuffles none. That draws the same numbers
  // however the game has gone, so that a seed always brings the same trade-ins.
  if not themes.any(theme => is_candidate(theme, available, served, waiting)) { return none }
  var shuffled = copy themes
  rng.shuffle(edit shuffled)

  candidates = shuffled.filter(theme => is_candidate(theme, available, served, waiting))
  best: read Theme? = candidates.max_by(theme => priority(shop, served, theme))
  prove every theme in themes {
    if may_come(shop, served, waiting, theme) { candidates.has(theme) }
  }

  prove if best is some(found) {
    every theme in candidates { not comes_before(shop, served, theme, found) }
  }

  best
}

fn priority(shop: Stock, served: [Text], theme: Theme) -> (Bool, Int, Bool) {
  claim result.0 == not served.has(theme.name) and result.1 == min(choices(shop, theme), 6)
  claim result.2 == has_anagram(shop, theme)

  available = shop.on_hand()
  in_reach = theme.words.count(each => available.covers(each.tubes))
  (not served.has(theme.name), min(in_reach, fair_choice), has_star(shop, theme))
}

fn is_candidate(theme: Theme, available: Tubes, served: [Text], waiting: [Order]) -> Bool {
  theme.is_within_reach(available)
    and not waiting.any(each => each.theme.name == theme.name)
    and (waiting.is_empty() or not served.has(theme.name))
}

spec fn may_come(shop: Stock, served: [Text], waiting: [Order], theme: Theme) -> Bool {
  can_serve(shop, theme)
    and (every each in waiting { each.theme.name != theme.name })
    and if served.has(theme.name) { waiting.size == 0 }
}

pub spec fn nobody_may_come(
  themes: [Theme],
  shop: Stock,
  served: [Text],
  waiting: [Order],
) -> Bool {
  every theme in themes { not may_come(shop, served, waiting, theme) }
}

// Whether this customer may come, and nobody else who may has a better right to.
pub spec fn is_next(
  themes: [Theme],
  shop: Stock,
  served: [Text],
  waiting: [Order],
  theme: Theme,
) -> Bool {
  themes.has(theme) and may_come(shop, served, waiting, theme) and every other in themes {
    if may_come(shop, served, waiting, other) { not comes_before(shop, served, other, theme) }
  }
}

// A new customer comes first, then one with more words in reach, up to six, and then a star.
spec fn comes_before(shop: Stock, served: [Text], one: Theme, other: Theme) -> Bool {
  if served.has(one.name) != served.has(other.name) { return served.has(other.name) }
  lead = min(choices(shop, one), 6) - min(choices(shop, other), 6)
  lead > 0 or (lead == 0 and has_anagram(shop, one) and not has_anagram(shop, other))
}

pub spec fn can_serve(shop: Stock, theme: Theme) -> Bool {
  any each in theme.words { holds(shop, each.tubes) }
}

spec fn choices(shop: Stock, theme: Theme) -> Int {
  theme.words.count(each => holds(shop, each.tubes))
}

pub spec fn holds(shop: Stock, needed: Tubes) -> Bool {
  needed.long <= shop.held(:long)
    and needed.short <= shop.held(:short)
    and needed.diagonal <= shop.held(:diagonal)
    and needed.curve <= shop.held(:curve)
}
