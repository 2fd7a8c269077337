// With seed 1, the shop has TAILOR, SALON and BARBER.
import ./catalog { built_in }
import ./players {
  Player, clue_of, counter_of, drawer_of, left_key, page_of, right_key, wall_of, wall_with,
}

test "only the signs that are apart light the typed word" {
  (keys, glass) = each(("", ""), ("1", "TAILOR"), ("2", "SALON"), ("12", "TAILORSALON"), ("11", ""))
  var player = Player()
  expect wall_of(player.press("bingo{keys}")) == wall_with(Word("BINGO"), Word(glass).tubes)
}

test "leftovers in the drawer light the next word" {
  var player = Player()
  drawer = Tubes { long: 3, short: 3, diagonal: 3, curve: 2 }
  expect wall_of(player.press("12bingo\r\rhopscotch")) == wall_with(Word("HOPSCOTCH"), drawer)
}

// The same signs as the wall would show them before anything is typed.
fn wall_with_signs(texts: [Str], is_lit: Bool) -> Text {
  var frame = Frame.new((78, 7))
  neon.paint_strokes(
    edit frame,
    strokes.lay_out_row(texts.map(text => Word(text)), 156, 28),
    is_lit,
  )
  frame.text()
}

fn idle_wall_after(keys: Str) -> Text {
  var player = Player(), frame = Frame.new((78, 7))
  _ = player.press(keys)
  paint_wall(edit frame, player.state.typed, player.state.shop.stock)
  frame.text()
}

test "until a word is typed, an old sign is lit only if it's apart" {
  expect idle_wall_after("") == wall_with_signs(["TAILOR"], false)
  expect idle_wall_after("23") == wall_with_signs(["SALON", "BARBER"], true)
}

test "the bench's row lights only the tubes that the word uses" {
  var player = Player()
  _ = player.press("1i")
  row = player.frame().runs().first_where(runs => runs.any(part => part.text.contains("long bars")))
    else panic("the bench has a row for long bars")
  expect row.any(part => part.text == "┃" and part.style.color == palette.gas(:long).color())
  expect row.any(part => part.text == "┃┃┃" and part.style.color == muted.color)
}

// The same without the customers' themes, which the seed chooses among equals.
fn trade_ins_of(screen: Str) -> List<Text> {
  counter_of(screen).map(column => "{column.cut(':').1 else ""}").map(signs => "{signs.trim()}")
}

test "following a clue earns the bonus, and the others move left" {
  var player = Player(4)
  opening = player.press("")
  expect counter_of(opening)[0] == "▸ travel ★: ROOMS" and opening.count("★") == 1
  expect trade_ins_of(opening) == ["ROOMS", "CINEMA", "MARKET and FLORIST"]
  expect opening.contains("Wanda Farr") and clue_of(opening) == "Anagram: 4 letters from MART"
  expect player.press("1tram\r").contains("Paid       $40 + $40 tip + $50 anagram bonus")

  next = player.press("\r")
  expect player.state.shop.stock.rack.map(sign => sign.word.text) == ["GROCERY", "RADIO", "ROOMS"]
  expect counter_of(next)[..2] == ["▸ {counter_of(opening)[1]}", counter_of(opening)[2]]
  expect trade_ins_of(next)[2] == "OPEN" and not next.contains("★") and clue_of(next) == ""
}

test "choosing stops at the ends, and keeps the word and the signs that are apart" {
  var player = Player(4)
  expect player.press("") == player.press(left_key)
  third = player.press("1tram{right_key.repeat(3)}\r")
  expect counter_of(third)[2].starts_with("▸") and third.count("▸") == 1
  expect third.contains("apart →") and third.contains("TRAM_ isn't in the book")
  expect player.press(left_key.repeat(2)).contains("TRAM_ sells for $40 + $40 tip + $50")
  slip = player.press("\r")
  expect slip.contains("Wanda Farr: “TRAM!") and slip.contains("Till $130 ")
}

test "a refusal is forgotten when another customer is chosen" {
  var player = Player(4)
  expect player.press("1tra\r{left_key}").contains("TRA_ isn't in the book")
  expect player.press("{right_key}{left_key}").contains("TRA_ Keep typing.")
}

test "a hint follows whoever is chosen, and changes no star or clue" {
  var player = Player(4)
  opening = player.press("")
  hinted = player.press("{right_key}?{left_key}1")
  expect page_of(hinted).contains(" TRAM ")
  expect counter_of(hinted) == counter_of(opening) and clue_of(hinted) == clue_of(opening)
  expect player.press("tram\r").contains("Till $40 ")
}

// The clue that this customer shows, once they're chosen.
fn Player.clue_for(edit self, customer: Str) -> Text {
  for keys in [left_key.repeat(2), right_key, right_key] {
    screen = @press(keys)
    if screen.contains("{customer}: ") { return clue_of(screen) }
  }

  panic("{customer} isn't waiting")
}

test "the clues on opening day" {
  (seed, customer, clue) = each(
    (1, "Madame Zora", "8 letters from BARBER"),
    (1, "Pinball Pia", "5 letters from SALON"),
    (16, "Wanda Farr", "6 letters from SPA + BAR"),
    (98, "Monsieur Yves", "6 letters from FLORIST"),
    (38, "Indigo Joe", "4 letters from SALE"),
  )

  var player = Player(seed)
  expect player.clue_for(customer) == "Anagram: {clue}"
}

test "all three may have stars, or none" {
  (seed, stars) = each((38, 3), (18, 0))
  var player = Player(seed)
  expect counter_of(player.press("")).size == 3 and player.press("").count("★") == stars
}

test "a star outlasts an anagram, but leftovers can spoil it" {
  var player = Player(), other = Player()
  expect counter_of(player.press(""))[..2] == ["▸ games ★: SALE", "magic ★: BAR"]
  expect player.press("2darts\r").contains("Till $140 ")
  expect counter_of(player.press("\r"))[0] == "▸ magic ★: BAR"
  expect player.clue_for("Madame Zora") == "Anagram: 8 letters from BARBER"

  expect other.press("2ski\r").contains("Till $30 ")
  expect other.state.shop.stock.drawer == Tubes { long: 1, short: 2, diagonal: 1, curve: 2 }
  expect counter_of(other.press("\r"))[0] == "▸ magic: BAR" and other.clue_for("Madame Zora") == ""
}

test "the wall shows each letter as a taller one would" {
  letter = Word("{Char(u8(each(65..91)))}")
  var player = Player(), tall = Frame.new((78, 7))
  neon.paint_word(edit tall, letter, Word("TAILORSALONBARBER").tubes)
  shown = wall_of(player.press("123{letter.text}")).join("")
  expect shown.words().list() == tall.text().words().list()
}

test "a customer who comes back waits alone, and the arrows do nothing" {
  var player = Player(3393)
  expect player.press("123waistcoat\r").contains("Monsieur Yves: “WAISTCOAT!")
  alone = player.press("\r{right_key}{right_key}1resort\r\r")
  expect player.state.shop.stock.on_hand() == Word("SPA").tubes
  expect counter_of(alone).size == 1 and counter_of(alone)[0].starts_with("▸ clothes: ")
  expect player.press(each(left_key, right_key)) == alone
  expect page_of(player.press("1?")).contains("│ CAP anorak ")
}

test "a row of tubes that's too long to draw still gives its count" {
  var player = Player(749)
  expect player.press("123").contains("diagonals   0/21 {palette.symbol(:diagonal).repeat(18)}…│")
}

test "the drawer shows its own tubes, whichever signs are apart" {
  var player = Player()
  apart = each("", "3", "123")
  expect drawer_of(player.press(apart)) == "0┃ 0╸ 0\u{2571} 0("
  expect drawer_of(player.press("{apart}2ski\r\r{apart}")) == "1┃ 2╸ 1\u{2571} 2("
}

// The longest list of old signs that have no more than this many tubes, each followed by " + ".
fn longest_list(most: Int) -> Int {
  signs = built_in.old_signs.filter(sign => sign.tubes.total() <= most)
  signs.map(sign => sign.text.size + 3 + longest_list(most - sign.tubes.total())).max() else 0
}

test "the drawer leaves room for any clue" {
  var player = Player()
  most = built_in.themes.flat_map(theme => theme.words.map(sign => sign.tubes.total())).max()
  longest = " Anagram: 9 letters from ".size + longest_list(most else panic("there are words")) - 3
  expect longest < player.press("").lines()[4].cut_text("Drawer").0.size
}
