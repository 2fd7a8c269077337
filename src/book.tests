import extra/tui { Key, Mods }
import ./players { Player, down_key, left_key, right_key, up_key }
import ./screens { page_of }

test "a hint puts just the words that sell in capitals, and drops none" (
  seed: Int,
  apart: [Bool; 3],
) {
  var game = Game(seed)
  for hook, is_apart in apart { game.set_apart(hook, is_apart) }
  game.take_hint()
  order = game.order() else panic("the game has just begun")
  listed = entries(game, order.theme.words).map(entry => "{entry.text.trim()}")
  expect listed.size == order.theme.words.size
  for sign in order.theme.words {
    expect listed.has(if game.refusal(sign) is none { sign.text } else { sign.text.lower_ascii() })
  }
}

table Move    | keys: Str {
  hint        | "?"
  first_sign  | "1"
  second_sign | "2"
  third_sign  | "3"
  letter      | "s"
  backspace   | "\x7f"
}

test "scrolling never hides what a later key does to the book" (seed: Int, moves: [Move; 6]) {
  var still = Player(seed), scroller = Player(seed)
  for move in moves {
    before = page_of(still.press(""))
    scrolled = page_of(scroller.press("{down_key}{down_key}"))
    after = page_of(still.press(move.keys))
    seen = page_of(scroller.press(move.keys))
    if after != before { expect seen == after }

    // With no hint, the signs have no bearing on the book, so the player keeps their place.
    if move is :first_sign | :second_sign | :third_sign and not still.app.game.had_hint {
      expect seen == scrolled
    }
  }
}

fn top_row(screen: Str) -> Text { page_of(screen).lines()[0].replace("│", " ").trim() }

test "the book is where it was left, however the help page is closed" {
  var player = Player()
  expect top_row(player.press(down_key.repeat(3))).starts_with("level ludo mahjong")
  expect player.press("\t{each("", up_key)}").contains("Letters")
  expect top_row(player.press(each("\t", "\r", " ", "\x1b"))).starts_with("level ludo mahjong")
  expect top_row(player.press(up_key)).starts_with("hockey hoop hopscotch")
  expect top_row(player.press("{right_key}{left_key}")).starts_with("ace archery ball")
}

test "the help page keeps the place in a book that has a hint's marks" {
  var player = Player()
  expect top_row(player.press("2?{down_key}")).starts_with("champion checkers chess")
  _ = player.press("\t")
  expect top_row(player.press("\t")).starts_with("champion checkers chess")
}

const scroll_keys: List<Key> = [:up, :down, :page_up, :page_down, :home, :end]

type Scrolls = Int where 0 <= it <= 5

// A move and some scrolling, and then a look at the help page with some keys pressed on it.
data Turn { move: Move, scrolls: Scrolls, strays: [(Key, Mods); 3], is_resized: Bool }

test "a player who keeps looking at the help page sees the same as one who doesn't" (
  seed: Int,
  is_small: Bool,
  turns: [Turn; 4],
) {
  size = if is_small { (50, 20) } else { (80, 24) }
  var steady = Player(seed, size), curious = Player(seed, size)
  for turn in turns {
    keys = "{turn.move.keys}{down_key.repeat(turn.scrolls)}"
    screen = steady.press(keys)
    expect curious.press(keys) == screen

    help = curious.press("\t")
    if turn.is_resized {
      curious.session.resize((200, 60))
      _ = curious.frame()
      curious.session.resize(size)
    }

    for (key, mods) in turn.strays {
      if key is :tab | :enter | :escape | :char(' ') { continue }
      curious.session.send_event(:key(key, mods))
    }

    expect curious.press("") == help
    expect curious.press("\t") == screen
  }
}

test "no key scrolls the book through the help page or the quit dialog" {
  var player = Player()
  (open, close) = each(("\t", "\t"), ("\x1b", "n"))
  top = player.press("3judo\r\r")
  scrolled = player.press(down_key)
  _ = player.press(open)
  player.session.send_event(:key(each(scroll_keys), each(Mods.all)))
  expect player.press(close) == scrolled and scrolled != top
}
