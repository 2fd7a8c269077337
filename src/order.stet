// Who comes in next.
import random { Rng }
import ./anagram { has_star }
import ./stock { Stock }
import ./tubes { Tubes }
import ./vocabulary { Theme, Vocabulary }
import ./word { Word }

// A theme with this many words in reach gives the player a real choice.
const fair_choice = 6

// The trade-ins are handed over when the order is filled.
pub data Order { theme: Theme, trade_ins: List<Word> }

// Picks a theme that has a word within reach. It prefers one that hasn't been `served`, then one
// with a choice of words, and then one with a star.
pub fn choose_theme(themes: [Theme], shop: Stock, served: [Text], edit rng: Rng) -> Theme {
  proved require themes.any(theme => theme.is_within_reach(shop.on_hand()))
  claim result.is_within_reach(shop.on_hand()) and themes.has(result)

  // A customer only comes back if no new one can be served.
  claim if served.has(result.name) {
    every other in themes {
      served.has(other.name) or not other.is_within_reach(shop.on_hand())
    }
  }

  // One with under six words in reach only comes if nobody who's as new has more.
  claim every other in themes {
    if other.is_within_reach(shop.on_hand()) and served.has(other.name) == served.has(result.name) {
      words_in_reach(result, shop.on_hand()) >= min(words_in_reach(other, shop.on_hand()), 6)
    }
  }

  // Shuffling all of them draws the same numbers however the game has gone, so that a seed always
  // brings the same trade-ins.
  var shuffled = copy themes
  rng.shuffle(edit shuffled)
  available = shop.on_hand()
  candidates = shuffled.filter(theme => theme.is_within_reach(available))

  // So the panic below can't happen.
  prove candidates.size > 0
  candidates.max_by(theme => {
    choices = theme.words.count(each => available.covers(each.tubes))
    (not served.has(theme.name), min(choices, fair_choice), has_star(shop, theme))
  }) else panic("some theme is within reach")
}

spec fn words_in_reach(theme: Theme, available: Tubes) -> Int {
  theme.words.count(each => available.covers(each.tubes))
}
