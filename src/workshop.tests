// With seed 1, the shop has TAILOR, SALON and BARBER.
import ./players { Player, wall_of, wall_with }

test "only the signs that are apart light the typed word" {
  (keys, glass) = each(("", ""), ("1", "TAILOR"), ("2", "SALON"), ("12", "TAILORSALON"), ("11", ""))
  var player = Player()
  expect wall_of(player.press("bingo{keys}")) == wall_with(Word("BINGO"), Word(glass).tubes)
}

test "leftovers in the drawer light the next word" {
  var player = Player()
  drawer = Tubes { long: 3, short: 3, diagonal: 3, curve: 2 }
  expect wall_of(player.press("12bingo\r\rhopscotch")) == wall_with(Word("HOPSCOTCH"), drawer)
}

// The same signs as the wall would show them before anything is typed.
fn wall_with_signs(texts: [Str], is_lit: Bool) -> Text {
  var frame = Frame.new((78, 7))
  neon.paint_strokes(
    edit frame,
    strokes.lay_out_row(texts.map(text => Word(text)), 156, 28),
    is_lit,
  )
  frame.text()
}

fn idle_wall_after(keys: Str) -> Text {
  var player = Player(), frame = Frame.new((78, 7))
  _ = player.press(keys)
  paint_wall(edit frame, player.state.typed, player.state.shop.stock)
  frame.text()
}

test "until a word is typed, an old sign is lit only if it's apart" {
  expect idle_wall_after("") == wall_with_signs(["TAILOR"], false)
  expect idle_wall_after("23") == wall_with_signs(["SALON", "BARBER"], true)
}

test "the bench's row lights only the tubes that the word uses" {
  var player = Player()
  _ = player.press("1i")
  row = player.frame().runs().first_where(runs => runs.any(part => part.text.contains("long bars")))
    else panic("the bench has a row for long bars")
  expect row.any(part => part.text == "┃" and part.style.color == palette.gas(:long).color())
  expect row.any(part => part.text == "┃┃┃" and part.style.color == muted.color)
}
