// Builds small stocks and themes, for other tests.
import ./stock { Stock }
import ./vocabulary { Theme }
import ./word { Word }

// The signs hang whole on the rack, and the drawer has the tubes of `leftovers`.
pub fn stock_of(signs: [Str], leftovers: Str = "") -> Stock {
  var stock = Stock()
  if not leftovers.is_empty() {
    // Tubes only reach the drawer by being left over from a sign.
    stock.take_in(Word("I{leftovers}"))
    stock.set_apart(0, true)
    stock.build(Word("I"))
  }

  for sign in signs { stock.take_in(Word(sign)) }
  stock
}

pub fn theme_of(words: [Str], name: Str = "") -> Theme {
  Theme { name, customer: "", request: "", words: words.map(each => Word(each)) }
}
