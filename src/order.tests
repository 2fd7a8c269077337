fn theme_of(name: Str, words: [Str]) -> Theme {
  Theme { name, customer: "", request: "", words: words.map(each => Word(each)) }
}

const themes = [
  theme_of("far", ["WWW"]),
  theme_of("narrow", ["OK", "WWW"]),
  theme_of("wide", ["OK", "DISK", "ION"]),
]

fn chosen(served: [Text], seed: u8) -> Text {
  var rng = random.new(seed)
  choose_theme(themes, Word("MOP").tubes, served, edit rng).name
}

test "a new customer with a choice of words comes first" (seed: u8) {
  expect chosen([], seed) == "wide" and chosen(["wide"], seed) == "narrow"
}

test "a customer comes back before one who can't be served" (seed: u8) {
  expect chosen(["wide", "narrow"], seed) == "wide"
}
