// Finds the anagrams that a shop could build, which earn a customer a star.
import ./stock { Stock }
import ./tubes { Kind, Tubes }
import ./vocabulary { Theme }

// What the bench would hold with just the signs on these hooks apart.
data Bench { hooks: List<Size>, tubes: Tubes }

// How long an anagram is, and which signs to take apart for it, in rack order. It leaves out the
// word, so no screen can give that away.
pub data Clue { letters: Size, hooks: List<Size> }

// Which hooks' signs to take apart.
type Choice = [Bool; 4]

spec fn lent(stock: Stock, choice: Choice, hook: Int, kind: Kind) -> Int {
  if 0 <= hook < min(stock.rack.size, 4) and choice[hook] {
    stock.rack[hook].word.tubes.count(kind)
  } else {
    0
  }
}

spec fn offered(stock: Stock, choice: Choice, kind: Kind) -> Int {
  stock.drawer.count(kind)
    + lent(stock, choice, 0, kind)
    + lent(stock, choice, 1, kind)
    + lent(stock, choice, 2, kind)
    + lent(stock, choice, 3, kind)
}

// Whether the drawer and the chosen signs are just these tubes.
spec fn makes(stock: Stock, choice: Choice, tubes: Tubes) -> Bool {
  every kind in Kind.all { tubes.count(kind) == offered(stock, choice, kind) }
}

spec fn choice_of(hooks: [Size]) -> Choice {
  [hooks.has(0), hooks.has(1), hooks.has(2), hooks.has(3)]
}

pub spec fn has_anagram(stock: Stock, theme: Theme) -> Bool {
  any choice: Choice {
    any each in theme.words { makes(stock, choice, each.tubes) }
  }
}

// One bench for each choice of old signs, whichever are apart now.
fn benches(stock: Stock) -> List<Bench> {
  claim every bench in result { is_bench(stock, stock.rack.size, bench) }
  claim every choice: Choice {
    any bench in result { is_choice(choice, stock.rack.size, bench) }
  }

  var all: List<Bench> = [Bench { hooks: [], tubes: stock.drawer }]
  for hook, sign in stock.rack {
    invariant every bench in all { is_bench(stock, hook, bench) }
    invariant every choice: Choice {
      any bench in all { is_choice(choice, hook, bench) }
    }

    all += all.map(bench => {
      Bench { hooks: bench.hooks + [hook], tubes: bench.tubes.plus(sign.word.tubes) }
    })
  }

  all
}

spec fn is_bench(stock: Stock, end: Int, bench: Bench) -> Bool {
  (every hook in bench.hooks { hook < end }) and makes(stock, choice_of(bench.hooks), bench.tubes)
}

spec fn is_choice(choice: Choice, end: Int, bench: Bench) -> Bool {
  every hook in 0..min(end, 4) { choice[hook] == bench.hooks.has(hook) }
}

// Prefers the longest word, then the fewest signs, then the lowest hooks. Returns none if the theme
// has no anagram, and so no star.
pub fn find_clue(stock: Stock, theme: Theme) -> Clue? {
  claim if result is some(clue) {
    any each in theme.words {
      each.text.size == clue.letters and makes(stock, choice_of(clue.hooks), each.tubes)
    }
  }

  claim if result is some(clue) {
    every hook in clue.hooks { hook < stock.rack.size }
  }

  claim every choice: Choice {
    every each in theme.words {
      if makes(stock, choice, each.tubes) {
        result is some(clue) and clue.letters >= each.text.size
      }
    }
  }

  all = benches(stock)
  clues = all.flat_map(bench => {
    anagrams = theme.words.filter(each => each.tubes == bench.tubes)
    anagrams.map(each => Clue { letters: each.text.size, hooks: bench.hooks })
  })

  best: read Clue? = clues.min_by(clue => (-clue.letters, clue.hooks.size, clue.hooks[..]))
  prove every bench in all {
    every each in theme.words {
      if each.tubes == bench.tubes {
        any clue in clues { clue.letters == each.text.size }
      }
    }
  }

  best
}

pub fn has_star(stock: Stock, theme: Theme) -> Bool {
  claim result == has_anagram(stock, theme)

  find_clue(stock, theme) is not none
}

// Whether the signs that are apart are just those that the clue names.
pub spec fn Clue.is_followed(self, stock: Stock) -> Bool {
  every hook in 0..stock.rack.size { stock.rack[hook].is_apart == @hooks.has(hook) }
}

spec fn is_apart(stock: Stock, hook: Int) -> Bool {
  0 <= hook < stock.rack.size and stock.rack[hook].is_apart
}

spec fn current_choice(stock: Stock) -> Choice {
  [is_apart(stock, 0), is_apart(stock, 1), is_apart(stock, 2), is_apart(stock, 3)]
}

proof fn bench_is_a_choice(stock: Stock, kind: Kind) {
  claim stock.loose(kind) == offered(stock, current_choice(stock), kind) by {
    cases stock.rack.size
  }
}

// A word that leaves the bench bare is always found, and a clue that's followed leaves one.
pub proof fn clue_matches_bench(stock: Stock, theme: Theme) {
  claim if any each in theme.words { stock.is_bared_by(each) } { has_anagram(stock, theme) }
  claim if find_clue(stock, theme) is some(clue) and clue.is_followed(stock) {
    any each in theme.words { each.text.size == clue.letters and stock.is_bared_by(each) }
  }

  prove every kind: Kind {
    stock.loose(kind) == offered(stock, current_choice(stock), kind)
  } by {
    bench_is_a_choice(stock, kind)
  }
}

// As in "Anagram: 6 letters from SPA + BAR".
pub fn Clue.in_words(self, stock: Stock) -> Text {
  signs = @hooks.map(hook => stock.rack[hook].word.text).join(" + ")
  "Anagram: {@letters} letters from {if @hooks.is_empty() { "the drawer alone" } else { signs }}"
}
