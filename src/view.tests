// With seed 1, the shop has TAILOR, SALON and BARBER, and the first theme is games.
import ./palette
import ./players { Player, down_key, left_key, right_key, up_key }
import ./sales { Sale, best_sale, wasteful_sales }
import ./screens { rows_with_tubes }
import ./tubes { Kind }
import ./word { Word }

test "a word runs short until enough signs are apart" {
  var player = Player()
  expect player.press("1bingo").contains("BINGO_ lacks 2 curves.")
  expect player.press("\r").contains("curves      5/3  (((××")
  expect player.press("2").contains("BINGO_ sells for $50, and scraps 3 tubes")
  expect player.press("2").contains("lacks") and player.app.game.till == 0
}

test "a sale pays and scraps what was quoted" {
  var player = Player()
  screen = player.press("12bingo\r")
  expect screen.contains("Sold 1/12   Scrap 3   Till $50")
}

test "only a whole word from the customer's theme sells" {
  var player = Player()
  expect player.press("123bin").contains("BIN_ Keep typing.")
  expect player.press("\r").contains("BIN_ isn't in the book for games.")
  expect player.press(" owl\r").contains("OWL_ isn't in the book") and player.app.game.till == 0
}

test "a word has up to nine letters, and other keys are ignored" {
  var player = Player()
  _ = player.press("\x7f\raBé-409cdefghijkl\x7f")
  expect player.app.typed.text == "ABCDEFGH" and player.app.game.stock.bench().total() == 0
}

test "Backspace takes back just the last letter" {
  var player = Player()
  _ = player.press("chocolate")
  for left in reverse 0..9 {
    _ = player.press("\x7f")
    expect player.app.typed.text == "CHOCOLATE"[..left]
  }
}

test "Backspace works on a terminal that sends it as Ctrl-H" {
  var player = Player()
  expect player.press("12bingox\x08").contains("BINGO_ sells")
}

test "pasted text is ignored, and Ctrl-U clears just the word" {
  var player = Player()
  pasted = player.press("2dar\x1b[200~ts\n\x1b[201~")
  expect pasted.contains("DAR_ Keep typing.") and pasted.contains("Sold 0/12")
  expect not player.press("\x15").contains("DAR_") and player.app.typed.text == ""
  expect player.app.game.stock.signs_apart() == [Word("SALON")]
}

test "a key does the same however the terminal sends it" {
  (usual, other) = each(
    ("\x7f", "\x08"),
    ("\r", "\r\n"),
    ("\r", "\x1bOM"),
    (up_key, "\x1bOA"),
    (down_key, "\x1bOB"),
    (right_key, "\x1bOC"),
    (left_key, "\x1bOD"),
  )

  // A scrolled book, the middle customer, a word that sells, a receipt, the help page and the quit
  // dialog.
  before = each(down_key, right_key, "12bingo", "12bingo\r", "bi\t", "12bingo\r\x1b")
  var player = Player(), twin = Player()
  _ = player.press(before)
  _ = twin.press(before)
  expect twin.press(other) == player.press(usual) and twin.app.typed == player.app.typed
}

test "the book narrows to what's typed, and scrolls to its end" {
  var player = Player()
  expect not player.press("").contains("yoyo")
  expect player.press(down_key.repeat(5)).contains("yoyo")
  expect player.press("po").contains("│ poker polo pool  ")
  expect player.press("x").contains("│ ace archery")
  expect player.press(down_key.repeat(5)).contains("yoyo")
}

test "a hint marks the words that fit, and costs the tip" {
  var player = Player()
  expect player.press("1tag").contains("sells for $30 + $10 tip")
  screen = player.press("?")
  expect screen.contains("sells for $30") and not screen.contains("$10 tip")
  expect player.press(" t").contains("│ TAG team ")
}

test "a hint's marks are in sight, even if the book was scrolled" {
  (before, after) = each(("1", "?"), ("?", "1"))
  var player = Player()
  _ = player.press(before)
  expect player.press(down_key.repeat(5)).contains("yoyo")
  expect player.press(after).contains(" TAG ")
}

test "no key makes a hint free again" {
  var player = Player()
  detour = each("22", "11", "9", "x\x7f", " ", "x\x1b", "\r", "\t\t", "?", "{right_key}{left_key}")
  _ = player.press("1?{detour}")
  expect player.press("tag\r").contains("Till $30 ")
}

test "the receipt accounts for every tube, and waits for Enter" {
  var player = Player()
  screen = player.press("12bingo\rabc1?")
  expect screen.contains("Made from  TAILOR + SALON")
  expect screen.contains("In drawer  3 long bars, 3 short bars, 3 diagonals, 2 curves")
  expect screen.contains("Scrapped   1 short bar, 2 diagonals")
  expect screen.contains("55 tubes taken in = 41 in stock + 11 sold + 3 scrap")

  next = player.press("\r")
  expect next.contains("1 BARBER") and next.contains("2 SALE") and not next.contains("apart →")
  expect player.app.typed.text == "" and not player.app.game.had_hint
}

test "the tubes fly for under two seconds, and then the screen is still" {
  var player = Player()
  start = player.press("12bingo\r")
  for _ in 0..50 {
    player.session.advance(33ms)
    _ = player.press("")
  }

  expect player.press("") != start and player.session.next_timeout() is none
}

fn shortest_wasteful_sale(game: Game) -> Sale {
  wasteful_sales(game).min_by(sale => sale.sign.text.size) else panic("nothing fits")
}

// Types a sale for each order, and stops at the last receipt.
fn Player.serve_all(edit self, next_sale: fn(Game) -> Sale) {
  for served in 0..orders_per_game {
    if served > 0 { _ = @press("\r") }
    _ = @press("{next_sale(@app.game).keys()}\r")
  }
}

// Goes on to the ending, and returns its text.
fn Player.finish(edit self, next_sale: fn(Game) -> Sale) -> Text {
  @serve_all(next_sale)
  @press("\r")
}

test "a careful player makes the rent, and N starts another game" {
  var player = Player()
  expect player.finish(best_sale).contains("Your street") and player.app.game.till >= rent
  expect not player.press("\r").contains("landlord")
  expect player.press("n").contains("Sold 0/12") and player.app.seed == 2
  expect player.app.game.stock == Game(2).stock
  expect player.app.game.counter.waiting == Game(2).counter.waiting
}

test "a wasteful player is evicted, and R starts the same game again" {
  var player = Player()
  opening = player.press("")
  expect player.finish(shortest_wasteful_sale).contains("The landlord has come")
  expect player.press("r") == opening
}

test "Tab shows the letters, and leaves the word as it was" {
  var player = Player()
  expect player.press("bin\t").contains("B ┃((   C (     D ┃(")
  expect player.press("xyz1\r").contains("BIN_ lacks")
}

test "the help page shows the tubes that each letter costs" {
  var player = Player()
  screen = player.press("\t")
  for letter in "ABCDEFGHIJKLMNOPQRSTUVWXYZ".chars {
    cost = Word("{letter}").tubes
    symbols = Kind.all.map(kind => palette.symbol(kind).repeat(cost.count(kind))).join("")
    expect screen.contains(" {letter} {symbols} ")
  }
}

test "the help page gives the true prices" {
  var player = Player()
  screen = player.press("\t")
  expect screen.contains(each("$10 for each letter", "$10 tip for each kind", "$50 more for"))
}

test "the help page explains the counter and the sweep, under a title of full size" {
  var player = Player()
  screen = player.press("\t")
  expect screen.contains(each("★ marks a customer", "up to 3 customers", "until the next sale"))
  expect screen.contains("walks") and screen.contains("comes back to an empty counter.")
  expect screen.contains("* sweeps the drawer into the scrap")
  expect ["$1,000 rent.", "$1,250", "$1,400"].all(amount => screen.contains(amount))
  expect rows_with_tubes(screen) == 6
}

test "Esc asks before it throws away a sale" {
  var player = Player()
  expect player.press("12bingo\r\r\x1b").contains("Shut the shop?")
  expect not player.press(each("n", "N", "\x1b")).contains("Shut the shop?")
  expect not player.session.has_quit() and player.app.typed.text == ""
  _ = player.press("\x1b{each("y", "Y")}")
  expect player.session.has_quit()
}

test "Esc asks on the last receipt too, since the ending is still to come" {
  var player = Player()
  player.serve_all(shortest_wasteful_sale)
  expect player.press("\x1b").contains("Shut the shop?") and not player.session.has_quit()
}

test "Esc doesn't ask once the ending is shown" {
  var player = Player()
  _ = player.finish(shortest_wasteful_sale)
  _ = player.press("\x1b")
  expect player.session.has_quit()
}

test "no key reaches the shop through the help page or the quit dialog" {
  var player = Player()
  _ = player.press("12bingo\r\r{each("\t", "\x1b")}")
  before = copy player.app
  _ = player.press("1?ace{right_key}")
  expect player.app.game.stock == before.game.stock and player.app.typed == before.typed
  expect not player.app.game.had_hint and player.app.game.counter.chosen == 0
}

test "* does nothing on the receipt, the help page or the quit dialog" {
  var player = Player()
  for keys in ["2ski\r", "\r\t", "\t\x1b"] { expect player.press(keys) == player.press("*") }
  expect player.press("n").contains("Scrap 0 ") and player.app.game.stock.drawer.total() == 6
}

test "* does nothing at the ending" {
  var player = Player()
  expect player.finish(shortest_wasteful_sale) == player.press("*")
    and player.app.game.stock.drawer.total() > 0
}

test "a whole game can be played at any size" {
  var player = Player(2, each((1, 1), (20, 5), (60, 18), (200, 60)))
  _ = player.press("\t")
  _ = player.press("\t")
  _ = player.finish(shortest_wasteful_sale)
  expect player.app.game.order() is none
}

// The words and numbers on a screen, without its borders and pictures.
fn wording(screen: Str) -> Set<Text> {
  parts = screen.replace("│", " ").replace("┃", " ").words().map(part => "{part}")
  Set.of(parts.filter(part => part.bytes.any(byte => byte.is_letter() or byte.is_digit())))
}

fn expect_as_much(roomy: Str, standard: Str) {
  expect not standard.contains("…") and not roomy.contains("…")
  expect wording(roomy).has_all(wording(standard)) and rows_with_tubes(roomy) > 0
}

test "nothing is cut off at 80 by 24, and a larger screen shows as much" {
  var standard = Player(), roomy = Player(1, each((81, 25), (80, 50), (132, 24), (200, 60)))
  for keys in ["\t", "\t", "1?", "bingo", "2", "\r", "\r", "*"] {
    expect_as_much(roomy.press(keys), standard.press(keys))
  }

  roomy.app = App.skipping_help(1)
  standard.app = roomy.app
  expect_as_much(roomy.finish(shortest_wasteful_sale), standard.finish(shortest_wasteful_sale))
}

test "no keys lose a tube or leave the customer without a word" (seed: Int, choices: [u8; 30]) {
  arrows: List<Str> = [down_key, left_key, right_key]
  keys = ["1", "2", "3", "4", "\r", "\r", " ", "?", "*", "q", "\x7f", "\t"] + arrows
  var player = Player(seed, (40, 16))
  for choice in choices {
    order = player.app.game.order() else return
    fitting = order.theme.words.filter(each => player.app.game.stock.on_hand().covers(each.tubes))
    expect not fitting.is_empty()
    typed = if choice % 5 == 0 {
      " {fitting[choice % fitting.size].text}\r"
    } else {
      "{keys[(choice / 5) % keys.size]}"
    }

    _ = player.press(typed)

    held = player.app.game.stock
    in_signs = held.sold.sum(sign => sign.tubes.total())
    expect held.received.total() == held.on_hand().total() + in_signs + held.scrap.total()
  }
}

test "after a hint, the receipt still says what could have been earned" {
  var player = Player()
  screen = player.press("123?hopscotch\r")
  expect screen.contains("Paid       $90 ") and not screen.contains("Yours!")
}

test "Esc clears a word before it quits" {
  var player = Player()
  _ = player.press("bin\x1b")
  expect player.app.typed.text == "" and not player.session.has_quit()
}
