// The shape of a vocabulary. The words themselves are in catalog.stet.
import ./tubes { Tubes }
import ./word { Word, max_letters }

// Each of a theme's words is short enough to be typed.
pub data Theme { name: Text, customer: Text, request: Text, words: List<Word> }
  where words.all(each => each.text.size <= max_letters)

pub fn Theme.has(self, text: Str) -> Bool { @words.any(each => each.text == text) }

pub fn Theme.is_within_reach(self, available: Tubes) -> Bool {
  @words.any(each => available.covers(each.tubes))
}

// Any old sign, by itself, has the tubes for some word. So a shop that has just been handed one
// always has a customer that it can serve. It takes three signs to open the shop.
pub data Vocabulary { themes: List<Theme>, old_signs: List<Word> }
  where old_signs.size >= 3
    and old_signs.all(sign => themes.any(theme => theme.is_within_reach(sign.tubes)))
