// Finds the anagrams that a shop could build, which earn a customer a star.
import ./stock { Stock }
import ./tubes { Tubes }
import ./vocabulary { Theme }

// What the bench would hold with just the signs on these hooks apart.
data Bench { hooks: List<Size>, tubes: Tubes }

// How long an anagram is, and which signs to take apart for it, in rack order. It leaves out the
// word, so no screen can give that away.
pub data Clue { letters: Size, hooks: List<Size> }

// One bench for each choice of old signs, whichever are apart now.
fn benches(shop: Stock) -> List<Bench> {
  var all: List<Bench> = [Bench { hooks: [], tubes: shop.drawer }]
  for hook, sign in shop.rack {
    all += all.map(bench => {
      Bench { hooks: bench.hooks + [hook], tubes: bench.tubes.plus(sign.word.tubes) }
    })
  }

  all
}

// Prefers the longest word, then the fewest signs, then the lowest hooks. Returns none if the theme
// has no anagram, and so no star.
pub fn find_clue(shop: Stock, theme: Theme) -> Clue? {
  clues = benches(shop).flat_map(bench => {
    anagrams = theme.words.filter(each => each.tubes == bench.tubes)
    anagrams.map(each => Clue { letters: each.text.size, hooks: bench.hooks })
  })

  clues.min_by(clue => (-clue.letters, clue.hooks.size, clue.hooks[..]))
}

pub fn has_star(shop: Stock, theme: Theme) -> Bool { find_clue(shop, theme) is not none }

// As in "Anagram: 6 letters from SPA + BAR".
pub fn Clue.in_words(self, shop: Stock) -> Text {
  signs = @hooks.map(hook => shop.rack[hook].word.text).join(" + ")
  "Anagram: {@letters} letters from {if @hooks.is_empty() { "the drawer alone" } else { signs }}"
}
