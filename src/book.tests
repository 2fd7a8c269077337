import ./players { Player, page_of }

test "a hint puts just the words that sell in capitals, and drops none" (
  seed: Int,
  apart: [Bool; 3],
) {
  var shop = Game(seed)
  for hook, is_apart in apart { shop.set_apart(hook, is_apart) }
  shop.take_hint()
  waiting = shop.order() else panic("the game has just begun")
  listed = entries(shop, waiting.theme.words).map(entry => "{entry.text.trim()}")
  expect listed.size == waiting.theme.words.size
  for sign in waiting.theme.words {
    expect listed.has(if shop.refusal(sign) is none { sign.text } else { sign.text.lower_ascii() })
  }
}

table Move    | keys: Str {
  hint        | "?"
  first_sign  | "1"
  second_sign | "2"
  third_sign  | "3"
  letter      | "s"
  backspace   | "\x7f"
}

test "scrolling never hides what a later key does to the book" (seed: Int, moves: [Move; 6]) {
  var still = Player(seed), scroller = Player(seed)
  for move in moves {
    before = page_of(still.press(""))
    scrolled = page_of(scroller.press("\x1b[B\x1b[B"))
    after = page_of(still.press(move.keys))
    seen = page_of(scroller.press(move.keys))
    if after != before { expect seen == after }

    // With no hint, the signs have no bearing on the book, so the player keeps their place.
    if move is :first_sign | :second_sign | :third_sign and not still.state.shop.had_hint {
      expect seen == scrolled
    }
  }
}
