import ./fixtures { stock_of }

fn Stock.rack_words(self) -> List<Text> { @rack.map(sign => sign.word.text) }

test "only a sign that's apart lends its tubes" {
  var stock = stock_of(["MOP", "BAR"])
  expect stock.bench() == Tubes {}
  stock.set_apart(0, true)
  expect stock.bench() == Tubes { long: 3, diagonal: 2, curve: 3 }
  stock.set_apart(0, false)
  expect stock == stock_of(["MOP", "BAR"])
}

test "a word that's one tube short is refused, and nothing moves" {
  var stock = stock_of(["MOP", "BAR"])
  stock.set_apart(0, true)
  before = stock
  expect stock.build(Word("DISKI")) fails Shortage { missing: Tubes { long: 1, .. } }
  expect stock == before
}

test "an exact anagram leaves nothing behind" {
  var stock = stock_of(["MOP", "BAR"])
  stock.set_apart(0, true)
  stock.build(Word("DISK"))
  expect stock.drawer == Tubes {} and stock.scrap == Tubes {} and stock.rack_words() == ["BAR"]
}

test "leftovers fill the drawer, and the rest are scrap" {
  var stock = stock_of(["SHOES"])
  stock.set_apart(0, true)
  stock.build(Word("I"))
  expect stock.drawer == Tubes { long: 2, short: 3, curve: 3 }
  expect stock.scrap == Tubes { short: 1, curve: 3 }
  stock.build(Word("COT"))
  expect stock.drawer == Tubes { long: 1, short: 2 }
}

test "a fifth sign pushes the oldest into the scrap" {
  stock = stock_of(["BAR", "INN", "SPA", "GAS", "PUB"])
  expect stock.rack_words() == ["INN", "SPA", "GAS", "PUB"] and stock.scrap == Word("BAR").tubes
}

test "a sweep scraps the drawer, and not a sign that's apart" {
  var stock = stock_of(["SHOES", "BAR"])
  stock.set_apart(0, true)
  stock.build(Word("I"))
  stock.set_apart(0, true)
  stock.sweep()
  expect stock.drawer == Tubes {} and stock.scrap == Tubes { long: 2, short: 4, curve: 6 }
  expect stock.bench() == Word("BAR").tubes
}
