// With seed 1, the shop has TAILOR, SALON and BARBER.
import ./catalog { built_in }
import ./players { Player, down_key, left_key, right_key, up_key }
import ./screens { clue_of, counter_of, drawer_of, page_of, wall_of, wall_with }

test "only the signs that are apart light the typed word" {
  (keys, glass) = each(("", ""), ("1", "TAILOR"), ("2", "SALON"), ("12", "TAILORSALON"), ("11", ""))
  var player = Player()
  expect wall_of(player.press("bingo{keys}")) == wall_with(Word("BINGO"), Word(glass).tubes)
}

test "leftovers in the drawer light the next word" {
  var player = Player()
  drawer = Tubes { long: 3, short: 3, diagonal: 3, curve: 2 }
  expect wall_of(player.press("12bingo\r\rhopscotch")) == wall_with(Word("HOPSCOTCH"), drawer)
}

// The same signs as the wall would show them before anything is typed.
fn wall_with_signs(texts: [Str], is_lit: Bool) -> Text {
  var frame = Frame.new((78, 7))
  neon.paint_strokes(
    edit frame,
    strokes.lay_out_row(texts.map(text => Word(text)), 156, 28),
    is_lit,
  )
  frame.text()
}

fn idle_wall_after(keys: Str) -> Text {
  var player = Player(), frame = Frame.new((78, 7))
  _ = player.press(keys)
  paint_wall(edit frame, player.app.typed, player.app.game.stock)
  frame.text()
}

test "until a word is typed, an old sign is lit only if it's apart" {
  expect idle_wall_after("") == wall_with_signs(["TAILOR"], false)
  expect idle_wall_after("23") == wall_with_signs(["SALON", "BARBER"], true)
}

test "the bench's row lights only the tubes that the word uses" {
  var player = Player()
  _ = player.press("1i")
  row = player.frame().runs().first_where(runs => runs.any(part => part.text.contains("long bars")))
    else panic("the bench has a row for long bars")
  expect row.any(part => part.text == "┃" and part.style.color == palette.gas(:long).color())
  expect row.any(part => part.text == "┃┃┃" and part.style.color == muted().color)
}

// The same without the customers' themes, which the seed chooses among equals.
fn trade_ins_of(screen: Str) -> List<Text> {
  counter_of(screen).map(column => "{column.cut(':').1 else ""}").map(signs => "{signs.trim()}")
}

test "following a clue earns the bonus, and the others move left" {
  var player = Player(4)
  opening = player.press("")
  expect counter_of(opening)[0] == "▸ travel ★: ROOMS" and opening.count("★") == 1
  expect trade_ins_of(opening) == ["ROOMS", "CINEMA", "MARKET and FLORIST"]
  expect opening.contains("Wanda Farr") and clue_of(opening) == "Anagram: 4 letters from MART"
  expect player.press("1tram\r").contains("Paid       $40 + $40 tip + $50 anagram bonus")

  next = player.press("\r")
  expect player.app.game.stock.rack.map(sign => sign.word.text) == ["GROCERY", "RADIO", "ROOMS"]
  expect counter_of(next)[..2] == ["▸ {counter_of(opening)[1]}", counter_of(opening)[2]]
  expect trade_ins_of(next)[2] == "OPEN" and not next.contains("★") and clue_of(next) == ""
}

test "choosing stops at the ends, and keeps the word and the signs that are apart" {
  var player = Player(4)
  expect player.press("") == player.press(left_key)
  third = player.press("1tram{right_key.repeat(3)}\r")
  expect counter_of(third)[2].starts_with("▸") and third.count("▸") == 1
  expect third.contains("apart →") and third.contains("TRAM_ isn't in the book")
  expect player.press(left_key.repeat(2)).contains("TRAM_ sells for $40 + $40 tip + $50")
  slip = player.press("\r")
  expect slip.contains("Wanda Farr: “TRAM!") and slip.contains("Till $130 ")
}

test "a refusal is forgotten when another customer is chosen" {
  var player = Player(4)
  expect player.press("1tra\r{left_key}").contains("TRA_ isn't in the book")
  expect player.press("{right_key}{left_key}").contains("TRA_ Keep typing.")
}

test "a hint follows whoever is chosen, and changes no star or clue" {
  var player = Player(4)
  opening = player.press("")
  hinted = player.press("{right_key}?{left_key}1")
  expect page_of(hinted).contains(" TRAM ")
  expect counter_of(hinted) == counter_of(opening) and clue_of(hinted) == clue_of(opening)
  expect player.press("tram\r").contains("Till $40 ")
}

// The clue that this customer shows, once they're chosen.
fn Player.clue_for(edit self, customer: Str) -> Text {
  for keys in [left_key.repeat(2), right_key, right_key] {
    screen = @press(keys)
    if screen.contains("{customer}: ") { return clue_of(screen) }
  }

  panic("{customer} isn't waiting")
}

test "the clues on opening day" {
  (seed, customer, clue) = each(
    (1, "Madame Zora", "8 letters from BARBER"),
    (1, "Pinball Pia", "5 letters from SALON"),
    (16, "Wanda Farr", "6 letters from SPA + BAR"),
    (98, "Monsieur Yves", "6 letters from FLORIST"),
    (38, "Indigo Joe", "4 letters from SALE"),
  )

  var player = Player(seed)
  expect player.clue_for(customer) == "Anagram: {clue}"
}

test "all three may have stars, or none" {
  (seed, stars) = each((38, 3), (18, 0))
  var player = Player(seed)
  expect counter_of(player.press("")).size == 3 and player.press("").count("★") == stars
}

test "a star outlasts an anagram, but leftovers can spoil it" {
  var player = Player(), other = Player()
  expect counter_of(player.press(""))[..2] == ["▸ games ★: SALE", "magic ★: BAR"]
  expect player.press("2darts\r").contains("Till $140 ")
  expect counter_of(player.press("\r"))[0] == "▸ magic ★: BAR"
  expect player.clue_for("Madame Zora") == "Anagram: 8 letters from BARBER"

  expect other.press("2ski\r").contains("Till $30 ")
  expect other.app.game.stock.drawer == Tubes { long: 1, short: 2, diagonal: 1, curve: 2 }
  expect counter_of(other.press("\r"))[0] == "▸ magic: BAR" and other.clue_for("Madame Zora") == ""
}

test "the wall shows each letter as a taller one would" {
  letter = Word("{Char(u8(each(65..91)))}")
  var player = Player(), tall = Frame.new((78, 7))
  neon.paint_word(edit tall, letter, Word("TAILORSALONBARBER").tubes)
  shown = wall_of(player.press("123{letter.text}")).join("")
  expect shown.words().list() == tall.text().words().list()
}

test "a customer who comes back waits alone, and the arrows do nothing" {
  var player = Player(3393)
  expect player.press("123waistcoat\r").contains("Monsieur Yves: “WAISTCOAT!")
  alone = player.press("\r{right_key}{right_key}1resort\r\r")
  expect player.app.game.stock.on_hand() == Word("SPA").tubes
  expect counter_of(alone).size == 1 and counter_of(alone)[0].starts_with("▸ clothes: ")
  expect player.press(each(left_key, right_key)) == alone
  expect page_of(player.press("1?")).contains("│ CAP anorak ")
}

test "a row of tubes that's too long to draw still gives its count" {
  var player = Player(749)
  expect player.press("123").contains("diagonals   0/21 {palette.symbol(:diagonal).repeat(18)}…│")
}

test "the drawer shows its own tubes, whichever signs are apart" {
  var player = Player()
  apart = each("", "3", "123")
  expect drawer_of(player.press(apart)) == "0┃ 0╸ 0\u{2571} 0("
  expect drawer_of(player.press("{apart}2ski\r\r{apart}")) == "1┃ 2╸ 1\u{2571} 2("
}

// The longest list of old signs that have no more than this many tubes, each followed by " + ".
fn longest_list(most: Int) -> Int {
  signs = built_in.old_signs.filter(sign => sign.tubes.total() <= most)
  signs.map(sign => sign.text.size + 3 + longest_list(most - sign.tubes.total())).max() else 0
}

test "the drawer leaves room for any clue" {
  var player = Player()
  most = built_in.themes.flat_map(theme => theme.words.map(sign => sign.tubes.total())).max()
  longest = " Anagram: 9 letters from ".size + longest_list(most else panic("there are words")) - 3
  expect longest < player.press("").lines()[4].cut_text("Drawer").0.size
}

// Pia has bought SKI, which left six tubes in the drawer. The rack is TAILOR, BARBER and SALE.
fn after_ski() -> Player {
  var player = Player()
  _ = player.press("2ski\r\r")
  player
}

test "a sweep brings one star and changes another's clue, and a second finds nothing" {
  var player = after_ski()
  expect counter_of(player.press(""))
    == ["▸ magic: BAR", "music: HOTEL and RADIO", "colors ★: ARCADE"]
  expect player.clue_for("Indigo Joe") == "Anagram: 7 letters from TAILOR"

  swept = player.press("{left_key}{left_key}*")
  expect swept.contains("Swept 6 tubes into the scrap.") and swept.contains("Scrap 6   Till $30 ")
  expect counter_of(swept) == ["▸ magic ★: BAR", "music: HOTEL and RADIO", "colors ★: ARCADE"]
  expect clue_of(swept) == "Anagram: 8 letters from BARBER"
  expect drawer_of(swept) == "0┃ 0╸ 0\u{2571} 0(" and swept.contains("* sweep")
  expect player.clue_for("Indigo Joe") == "Anagram: 4 letters from SALE"

  again = player.press("*")
  expect again.contains("The drawer is empty.") and again.contains("Scrap 6 ")
}

test "swept tubes are in the receipt's ledger, but not in what its sale scrapped" {
  var player = after_ski()
  slip = player.press("*2cauldron\r")
  expect slip.contains("Paid       $80 + $40 tip + $50 anagram bonus")
  expect slip.contains("Scrapped   nothing")
  expect slip.contains("64 tubes taken in = 33 in stock + 25 sold + 6 scrap")
}

// What the bench has of each kind, on a screen of 80 by 24.
fn bench_of(screen: Str) -> List<Int> {
  screen.lines()[13..17].filter_map(row => row.cut('/').1?.cut(' ').0.to_int())
}

test "the bench and the quote follow a sweep, which keeps the word and the signs that are apart" {
  var player = after_ski()
  before = player.press("3luck")
  expect bench_of(before) == [3, 7, 3, 4] and drawer_of(before) == "1┃ 2╸ 1\u{2571} 2("
  expect before.contains("LUCK_ sells for $40, and scraps 1 tube\n")

  swept = player.press("*")
  expect bench_of(swept) == [2, 5, 2, 2] and swept.lines()[15].contains("apart →")
  expect swept.contains("LUCK_ sells for $40 + $30 tip\n") and swept.contains("Swept 6 tubes")

  refused = player.press(" fate\r")
  expect refused.contains("FATE_ lacks 1 long bar, 2 short bars.") and refused.contains("Sold 1/12")
}

test "a sweep keeps the customer and the hint, and the best sale is from the swept stock" {
  var player = after_ski()
  swept = player.press("{right_key}{right_key}?*")
  expect swept.contains("Indigo Joe: ") and swept.contains("those in CAPITALS fit")

  slip = player.press("3jade\r")
  expect slip.contains("Paid       $40  ")
  expect slip.contains("Best sale  CAULDRON from BARBER, to Madame Zora, for $170")
}

test "a sweep can take every star away" {
  var player = Player()
  expect player.press("3judo\r\r").contains("Scrap 2 ")
  expect player.clue_for("Madame Zora") == "Anagram: 4 letters from the drawer alone"
  expect player.clue_for("Auntie Bao") == "Anagram: 7 letters from SALON"

  swept = player.press("*")
  expect swept.contains("Swept 8 tubes") and swept.contains("Scrap 10 ")
  expect not swept.contains("★") and clue_of(swept) == ""
}

test "a sweep that would leave no sale to make says why, and changes nothing else" {
  var player = Player(17)
  before = player.press("123anorak\r\r")
  refused = player.press("*")
  expect refused.lines()[..23] == before.lines()[..23]
  expect refused.contains("Not swept: Madame Zora would have no word in reach.")
}

test "a sweep's message stays until the next key, even one that does nothing" {
  var player = after_ski()
  (keys, message) = each(("*", "Swept 6 tubes"), ("**", "The drawer is empty."))
  _ = player.press(keys)
  player.session.advance(10m)
  player.session.resize((100, 30))
  expect player.press("").contains(message)

  next = player.press(each("a", "1", "9", "-", "\r", left_key, up_key, down_key, "\t\t", "\x1bn"))
  expect not next.contains(message) and next.contains("Esc quit")
}

test "a refusal is forgotten when tubes are swept, but not when the drawer is empty" {
  var player = after_ski()
  expect player.press("3luc\r*").contains("LUC_ Keep typing.")
  expect player.press("\r*").contains("LUC_ isn't in the book")
}

test "the book's marks follow a sweep" {
  var player = after_ski()
  expect page_of(player.press("3?")).contains(" FATE ")
  page = page_of(player.press("*"))
  expect page.contains(" LUCK ") and page.contains(" fate ")
}
