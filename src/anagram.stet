// Finds the anagrams that a shop could build, which earn a customer a star.
import ./bench { Choice, bench_is_a_choice, benches, choice_of, current_choice, makes, offered }
import ./stock { Stock }
import ./tubes { Kind, Tubes }
import ./vocabulary { Theme }

// How long an anagram is, and which signs to take apart for it, in rack order. It leaves out the
// word, so no screen can give that away.
pub data Clue { letters: Size, hooks: List<Size> }

pub spec fn has_anagram(stock: Stock, theme: Theme) -> Bool {
  any choice: Choice {
    any each in theme.words { makes(stock, choice, each.tubes) }
  }
}

// Prefers the longest word, then the fewest signs, then the lowest hooks. Returns none if the theme
// has no anagram, and so no star.
pub fn find_clue(stock: Stock, theme: Theme) -> Clue? {
  claim if result is some(clue) {
    any each in theme.words {
      each.text.size == clue.letters and makes(stock, choice_of(clue.hooks), each.tubes)
    }
  }

  claim if result is some(clue) {
    every hook in clue.hooks { hook < stock.rack.size }
  }

  claim every choice: Choice {
    every each in theme.words {
      if makes(stock, choice, each.tubes) {
        result is some(clue) and clue.letters >= each.text.size
      }
    }
  }

  all = benches(stock)
  clues = all.flat_map(bench => {
    anagrams = theme.words.filter(each => each.tubes == bench.tubes)
    anagrams.map(each => Clue { letters: each.text.size, hooks: bench.hooks })
  })

  best: read Clue? = clues.min_by(clue => (-clue.letters, clue.hooks.size, clue.hooks[..]))
  prove every bench in all {
    every each in theme.words {
      if each.tubes == bench.tubes {
        any clue in clues { clue.letters == each.text.size }
      }
    }
  }

  best
}

pub fn has_star(stock: Stock, theme: Theme) -> Bool {
  claim result == has_anagram(stock, theme)

  find_clue(stock, theme) is not none
}

// Whether the signs that are apart are just those that the clue names.
pub spec fn Clue.is_followed(self, stock: Stock) -> Bool {
  every hook in 0..stock.rack.size { stock.rack[hook].is_apart == @hooks.has(hook) }
}

// A word that leaves the bench bare is always found, and a clue that's followed leaves one.
pub proof fn clue_matches_bench(stock: Stock, theme: Theme) {
  claim if any each in theme.words { stock.is_bared_by(each) } { has_anagram(stock, theme) }
  claim if find_clue(stock, theme) is some(clue) and clue.is_followed(stock) {
    any each in theme.words { each.text.size == clue.letters and stock.is_bared_by(each) }
  }

  prove every kind: Kind {
    stock.loose(kind) == offered(stock, current_choice(stock), kind)
  } by {
    bench_is_a_choice(stock, kind)
  }
}

// As in "Anagram: 6 letters from SPA + BAR".
pub fn Clue.in_words(self, stock: Stock) -> Text {
  signs = @hooks.map(hook => stock.rack[hook].word.text).join(" + ")
  "Anagram: {@letters} letters from {if @hooks.is_empty() { "the drawer alone" } else { signs }}"
}
