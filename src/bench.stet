// Every choice of old signs to take apart, and the bench that it would give.
import ./stock { Stock }
import ./tubes { Kind, Tubes }

// What the bench would hold with just the signs on these hooks apart, which are in rack order.
pub data Bench { hooks: List<Size>, tubes: Tubes }

// Which hooks' signs to take apart.
pub type Choice = [Bool; 4]

spec fn lent(stock: Stock, choice: Choice, hook: Int, kind: Kind) -> Int {
  if 0 <= hook < min(stock.rack.size, 4) and choice[hook] {
    stock.rack[hook].word.tubes.count(kind)
  } else {
    0
  }
}

pub spec fn offered(stock: Stock, choice: Choice, kind: Kind) -> Int {
  stock.drawer.count(kind)
    + lent(stock, choice, 0, kind)
    + lent(stock, choice, 1, kind)
    + lent(stock, choice, 2, kind)
    + lent(stock, choice, 3, kind)
}

// Whether the drawer and the chosen signs are just these tubes.
pub spec fn makes(stock: Stock, choice: Choice, tubes: Tubes) -> Bool {
  every kind in Kind.all { tubes.count(kind) == offered(stock, choice, kind) }
}

pub spec fn choice_of(hooks: [Size]) -> Choice {
  [hooks.has(0), hooks.has(1), hooks.has(2), hooks.has(3)]
}

// One bench for each choice of old signs, whichever are apart now. All the choices among the older
// signs come before any that needs a newer one, and best_offer settles ties by that order.
pub fn benches(stock: Stock) -> List<Bench> {
  claim every bench in result { is_bench(stock, stock.rack.size, bench) }
  claim every choice: Choice {
    any bench in result { is_choice(choice, stock.rack.size, bench) }
  }

  var all: List<Bench> = [Bench { hooks: [], tubes: stock.drawer }]
  for hook, sign in stock.rack {
    invariant every bench in all { is_bench(stock, hook, bench) }
    invariant every choice: Choice {
      any bench in all { is_choice(choice, hook, bench) }
    }

    all += all.map(bench => {
      Bench { hooks: bench.hooks + [hook], tubes: bench.tubes.plus(sign.word.tubes) }
    })
  }

  all
}

spec fn is_bench(stock: Stock, end: Int, bench: Bench) -> Bool {
  (every hook in bench.hooks { hook < end }) and makes(stock, choice_of(bench.hooks), bench.tubes)
}

spec fn is_choice(choice: Choice, end: Int, bench: Bench) -> Bool {
  every hook in 0..min(end, 4) { choice[hook] == bench.hooks.has(hook) }
}

spec fn is_apart(stock: Stock, hook: Int) -> Bool {
  0 <= hook < stock.rack.size and stock.rack[hook].is_apart
}

pub spec fn current_choice(stock: Stock) -> Choice {
  [is_apart(stock, 0), is_apart(stock, 1), is_apart(stock, 2), is_apart(stock, 3)]
}

// Whichever signs are apart now, the bench is that of one of the choices.
pub proof fn bench_is_a_choice(stock: Stock, kind: Kind) {
  claim stock.loose(kind) == offered(stock, current_choice(stock), kind) by {
    cases stock.rack.size
  }
}
