// Finds the anagrams that a shop could build, which earn a customer a star.
import ./stock { Stock }
import ./tubes { Kind, Tubes }
import ./vocabulary { Theme }

// What the bench would hold with just the signs on these hooks apart.
data Bench { hooks: List<Size>, tubes: Tubes }

// How long an anagram is, and which signs to take apart for it, in rack order. It leaves out the
// word, so no screen can give that away.
pub data Clue { letters: Size, hooks: List<Size> }

// Which hooks' signs to take apart.
type Choice = [Bool; 4]

spec fn lent(shop: Stock, choice: Choice, hook: Int, kind: Kind) -> Int {
  if 0 <= hook < min(shop.rack.size, 4) and choice[hook] {
    shop.rack[hook].word.tubes.count(kind)
  } else {
    0
  }
}

spec fn offered(shop: Stock, choice: Choice, kind: Kind) -> Int {
  shop.drawer.count(kind)
    + lent(shop, choice, 0, kind)
    + lent(shop, choice, 1, kind)
    + lent(shop, choice, 2, kind)
    + lent(shop, choice, 3, kind)
}

// Whether the drawer and the chosen signs are just these tubes.
spec fn makes(shop: Stock, choice: Choice, tubes: Tubes) -> Bool {
  every kind in Kind.all { tubes.count(kind) == offered(shop, choice, kind) }
}

spec fn choice_of(hooks: [Size]) -> Choice {
  [hooks.has(0), hooks.has(1), hooks.has(2), hooks.has(3)]
}

pub spec fn has_anagram(shop: Stock, theme: Theme) -> Bool {
  any choice: Choice {
    any each in theme.words { makes(shop, choice, each.tubes) }
  }
}

// One bench for each choice of old signs, whichever are apart now.
fn benches(shop: Stock) -> List<Bench> {
  claim every bench in result { is_bench(shop, shop.rack.size, bench) }
  claim every choice: Choice {
    any bench in result { is_choice(choice, shop.rack.size, bench) }
  }

  var all: List<Bench> = [Bench { hooks: [], tubes: shop.drawer }]
  for hook, sign in shop.rack {
    invariant every bench in all { is_bench(shop, hook, bench) }
    invariant every choice: Choice {
      any bench in all { is_choice(choice, hook, bench) }
    }

    all += all.map(bench => {
      Bench { hooks: bench.hooks + [hook], tubes: bench.tubes.plus(sign.word.tubes) }
    })
  }

  all
}

spec fn is_bench(shop: Stock, end: Int, bench: Bench) -> Bool {
  (every hook in bench.hooks { hook < end }) and makes(shop, choice_of(bench.hooks), bench.tubes)
}

spec fn is_choice(choice: Choice, end: Int, bench: Bench) -> Bool {
  every hook in 0..min(end, 4) { choice[hook] == bench.hooks.has(hook) }
}

// Prefers the longest word, then the fewest signs, then the lowest hooks. Returns none if the theme
// has no anagram, and so no star.
pub fn find_clue(shop: Stock, theme: Theme) -> Clue? {
  claim if result is some(clue) {
    any each in theme.words {
      each.text.size == clue.letters and makes(shop, choice_of(clue.hooks), each.tubes)
    }
  }

  claim if result is some(clue) {
    every hook in clue.hooks { hook < shop.rack.size }
  }

  claim every choice: Choice {
    every each in theme.words {
      if makes(shop, choice, each.tubes) { result is some(clue) and clue.letters >= each.text.size }
    }
  }

  all = benches(shop)
  clues = all.flat_map(bench => {
    anagrams = theme.words.filter(each => each.tubes == bench.tubes)
    anagrams.map(each => Clue { letters: each.text.size, hooks: bench.hooks })
  })

  best: read Clue? = clues.min_by(clue => (-clue.letters, clue.hooks.size, clue.hooks[..]))
  prove every bench in all {
    every each in theme.words {
      if each.tubes == bench.tubes {
        any clue in clues { clue.letters == each.text.size }
      }
    }
  }

  best
}

pub fn has_star(shop: Stock, theme: Theme) -> Bool {
  claim result == has_anagram(shop, theme)

  find_clue(shop, theme) is not none
}

// Whether the signs that are apart are just those that the clue names.
pub spec fn Clue.is_followed(self, shop: Stock) -> Bool {
  every hook in 0..shop.rack.size { shop.rack[hook].is_apart == @hooks.has(hook) }
}

spec fn is_apart(shop: Stock, hook: Int) -> Bool {
  0 <= hook < shop.rack.size and shop.rack[hook].is_apart
}

spec fn signs_apart(shop: Stock) -> Choice {
  [is_apart(shop, 0), is_apart(shop, 1), is_apart(shop, 2), is_apart(shop, 3)]
}

proof fn bench_is_a_choice(shop: Stock, kind: Kind) {
  claim shop.loose(kind) == offered(shop, signs_apart(shop), kind) by { cases shop.rack.size }
}

// A word that leaves the bench bare is always found, and a clue that's followed leaves one.
pub proof fn clue_matches_bench(shop: Stock, theme: Theme) {
  claim if any each in theme.words { shop.is_bared_by(each) } { has_anagram(shop, theme) }
  claim if find_clue(shop, theme) is some(clue) and clue.is_followed(shop) {
    any each in theme.words { each.text.size == clue.letters and shop.is_bared_by(each) }
  }

  prove every kind: Kind { shop.loose(kind) == offered(shop, signs_apart(shop), kind) } by {
    bench_is_a_choice(shop, kind)
  }
}

// As in "Anagram: 6 letters from SPA + BAR".
pub fn Clue.in_words(self, shop: Stock) -> Text {
  signs = @hooks.map(hook => shop.rack[hook].word.text).join(" + ")
  "Anagram: {@letters} letters from {if @hooks.is_empty() { "the drawer alone" } else { signs }}"
}
