// Who comes in next.
import random { Rng }
import ./tubes { Tubes }
import ./vocabulary { Theme, Vocabulary }
import ./word { Word }

// A theme with this many words in reach gives the player a real choice.
const fair_choice = 6

// The trade-ins are handed over when the order is filled.
pub data Order { theme: Theme, trade_ins: List<Word> }

// Picks a theme that has a word within reach. It prefers one that hasn't been `served`, and then
// one with a choice of words.
pub fn choose_theme(themes: [Theme], available: Tubes, served: [Text], edit rng: Rng) -> Theme {
  proved require themes.any(theme => theme.is_within_reach(available))
  claim result.is_within_reach(available)

  // Shuffling all of them draws the same numbers however the game has gone, so that a seed always
  // brings the same trade-ins.
  var shuffled = copy themes
  rng.shuffle(edit shuffled)
  candidates = shuffled.filter(theme => theme.is_within_reach(available))

  // So the panic below can't happen.
  prove candidates.size > 0
  candidates.max_by(theme => {
    choices = theme.words.count(each => available.covers(each.tubes))
    (not served.has(theme.name), min(choices, fair_choice))
  }) else panic("some theme is within reach")
}
