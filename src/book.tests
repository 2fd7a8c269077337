test "a hint puts just the words that sell in capitals, and drops none" (
  seed: Int,
  apart: [Bool; 3],
) {
  var shop = Game(seed)
  for hook, is_apart in apart { shop.set_apart(hook, is_apart) }
  shop.take_hint()
  waiting = shop.order else panic("the game has just begun")
  listed = entries(shop, waiting.theme.words).map(entry => "{entry.text.trim()}")
  expect listed.size == waiting.theme.words.size
  for sign in waiting.theme.words {
    expect listed.has(if shop.refusal(sign) is none { sign.text } else { sign.text.lower_ascii() })
  }
}
