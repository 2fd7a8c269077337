import ./players { Player, left_key, page_of, right_key }

test "a hint puts just the words that sell in capitals, and drops none" (
  seed: Int,
  apart: [Bool; 3],
) {
  var shop = Game(seed)
  for hook, is_apart in apart { shop.set_apart(hook, is_apart) }
  shop.take_hint()
  waiting = shop.order() else panic("the game has just begun")
  listed = entries(shop, waiting.theme.words).map(entry => "{entry.text.trim()}")
  expect listed.size == waiting.theme.words.size
  for sign in waiting.theme.words {
    expect listed.has(if shop.refusal(sign) is none { sign.text } else { sign.text.lower_ascii() })
  }
}

table Move    | keys: Str {
  hint        | "?"
  first_sign  | "1"
  second_sign | "2"
  third_sign  | "3"
  letter      | "s"
  backspace   | "\x7f"
}

test "scrolling never hides what a later key does to the book" (seed: Int, moves: [Move; 6]) {
  var still = Player(seed), scroller = Player(seed)
  for move in moves {
    before = page_of(still.press(""))
    scrolled = page_of(scroller.press("\x1b[B\x1b[B"))
    after = page_of(still.press(move.keys))
    seen = page_of(scroller.press(move.keys))
    if after != before { expect seen == after }

    // With no hint, the signs have no bearing on the book, so the player keeps their place.
    if move is :first_sign | :second_sign | :third_sign and not still.state.shop.had_hint {
      expect seen == scrolled
    }
  }
}

fn top_row(screen: Str) -> Text { page_of(screen).lines()[0].replace("│", " ").trim() }

test "the book is where it was left, however the help page is closed" {
  var player = Player()
  expect top_row(player.press("\x1b[B".repeat(3))).starts_with("level ludo mahjong")
  expect player.press("\t{each("", "\x1b[A")}").contains("Letters")
  expect top_row(player.press(each("\t", "\r", " ", "\x1b"))).starts_with("level ludo mahjong")
  expect top_row(player.press("\x1b[A")).starts_with("hockey hoop hopscotch")
  expect top_row(player.press("{right_key}{left_key}")).starts_with("ace archery ball")
}

test "the help page keeps the place in a book that has a hint's marks" {
  var player = Player()
  expect top_row(player.press("2?\x1b[B")).starts_with("champion checkers chess")
  _ = player.press("\t")
  expect top_row(player.press("\t")).starts_with("champion checkers chess")
}
