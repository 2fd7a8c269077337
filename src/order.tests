fn theme_of(name: Str, words: [Str]) -> Theme {
  Theme { name, customer: "", request: "", words: words.map(each => Word(each)) }
}

const themes = [
  theme_of("far", ["WWW"]),
  theme_of("narrow", ["OK", "WWW"]),
  theme_of("wide", ["OK", "DISK", "ION"]),
]

fn chosen(served: [Text], seed: u8) -> Text {
  var rng = random.new(seed)
  choose_theme(themes, Word("MOP").tubes, served, edit rng).name
}

test "a new customer with a choice of words comes first" (seed: u8) {
  expect chosen([], seed) == "wide" and chosen(["wide"], seed) == "narrow"
}

test "a customer comes back before one who can't be served" (seed: u8) {
  expect chosen(["wide", "narrow"], seed) == "wide"
}

test "six words in reach come before five, and seven are no better than six" {
  words: List<Str> = ["I", "IS", "IN", "ON", "OK", "OR", "ION"]
  rivals = [theme_of("five", words[..5]), theme_of("six", words[..6]), theme_of("seven", words)]
  var rng = random.new(1), names = Set<Text>()
  for _ in 0..50 {
    names.add(choose_theme(rivals, Word("MOP").tubes, [], edit rng).name)
  }

  expect names.keys().sorted() == ["seven", "six"]
}
