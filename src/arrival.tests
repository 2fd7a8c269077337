fn theme_of(name: Str, words: [Str]) -> Theme {
  Theme { name, customer: "", request: "", words: words.map(each => Word(each)) }
}

const themes = [
  theme_of("far", ["WWW"]),
  theme_of("narrow", ["OK", "WWW"]),
  theme_of("wide", ["OK", "DISK", "ION"]),
]

fn shop_with(sign: Str) -> Stock {
  var stock = Stock()
  stock.take_in(Word(sign))
  stock
}

fn chosen(served: [Text], seed: u8, waiting: [Order] = []) -> Text? {
  var rng = random.new(seed)
  choose_theme(themes, shop_with("MOP"), served, waiting, edit rng)?.name
}

test "a new customer with a choice of words comes first" (seed: u8) {
  expect chosen([], seed) == "wide" and chosen(["wide"], seed) == "narrow"
}

test "a customer comes back before one who can't be served" (seed: u8) {
  expect chosen(["wide", "narrow"], seed) == "wide"
}

test "a place stays vacant for one who's waiting, served or out of reach" (seed: u8) {
  wide: List<Order> = [Order { theme: themes[2], trade_ins: [] }]
  expect chosen([], seed, wide) == "narrow" and chosen(["narrow"], seed, wide) is none
}

test "six words in reach come before five, and seven are no better than six" {
  words: List<Str> = ["I", "IS", "IN", "ON", "OK", "OR", "ION"]
  rivals = [theme_of("five", words[..5]), theme_of("six", words[..6]), theme_of("seven", words)]
  var rng = random.new(1), names = Set<Text>()
  for _ in 0..50 {
    names.add(choose_theme(rivals, shop_with("MOP"), [], [], edit rng)?.name else "nobody")
  }

  expect names.keys().sorted() == ["seven", "six"]
}

test "a star settles a tie, but doesn't make up for a word" (seed: u8) {
  words: List<Str> = ["I", "IS", "IN", "ON", "OK", "OR", "ION"]
  (plain, starred, winner) = each((2, 1, "star"), (7, 5, "star"), (3, 1, "plain"), (6, 4, "plain"))
  rivals = [theme_of("plain", words[..plain]), theme_of("star", words[..starred] + ["DISK"])]
  var rng = random.new(seed)
  expect choose_theme(rivals, shop_with("MOP"), [], [], edit rng)?.name == winner
}
