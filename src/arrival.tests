import ./fixtures { stock_of, theme_of }

const themes = [
  theme_of(["WWW"], name: "far"),
  theme_of(["OK", "WWW"], name: "narrow"),
  theme_of(["OK", "DISK", "ION"], name: "wide"),
]

fn next_arrival(served: [Text], seed: u8, waiting: [Order] = []) -> Text? {
  var rng = random.new(seed)
  choose_theme(themes, stock_of(["MOP"]), served, waiting, edit rng)?.name
}

test "a new customer with a choice of words comes first" (seed: u8) {
  expect next_arrival([], seed) == "wide" and next_arrival(["wide"], seed) == "narrow"
}

test "a customer comes back before one who can't be served" (seed: u8) {
  expect next_arrival(["wide", "narrow"], seed) == "wide"
}

test "a place stays vacant for one who's waiting, served or out of reach" (seed: u8) {
  wide: List<Order> = [Order { theme: themes[2], trade_ins: [] }]
  expect next_arrival([], seed, wide) == "narrow" and next_arrival(["narrow"], seed, wide) is none
}

test "six words in reach come before five, and seven are no better than six" {
  words: List<Str> = ["I", "IS", "IN", "ON", "OK", "OR", "ION"]
  rivals = [
    theme_of(words[..5], name: "five"),
    theme_of(words[..6], name: "six"),
    theme_of(words, name: "seven"),
  ]
  var rng = random.new(1), names = Set<Text>()
  for _ in 0..50 {
    names.add(choose_theme(rivals, stock_of(["MOP"]), [], [], edit rng)?.name else "nobody")
  }

  expect names.keys().sorted() == ["seven", "six"]
}

test "a star settles a tie, but doesn't make up for a word" (seed: u8) {
  words: List<Str> = ["I", "IS", "IN", "ON", "OK", "OR", "ION"]
  (plain, starred, winner) = each((2, 1, "star"), (7, 5, "star"), (3, 1, "plain"), (6, 4, "plain"))
  rivals = [
    theme_of(words[..plain], name: "plain"),
    theme_of(words[..starred] + ["DISK"], name: "star"),
  ]
  var rng = random.new(seed)
  expect choose_theme(rivals, stock_of(["MOP"]), [], [], edit rng)?.name == winner
}
