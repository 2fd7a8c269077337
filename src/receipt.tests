import ./offer { Offer }
import ./players { Player, counter_of, left_key, right_key }

test "once the tubes have landed, the wall shows just the sign that was sold, all lit" {
  var player = Player(), shown = Frame.new((78, 12)), expected = Frame.new((78, 12))
  _ = player.press("12bingo\r")
  sold = player.state.receipt else panic("BINGO sells")
  paint_sale(edit shown, Receipt { ..sold, beats: flight_beats })
  neon.paint_word(edit expected, Word("BINGO"), Word("BINGO").tubes)
  expect shown.text() == expected.text()
}

test "the best sale covers everyone who was waiting, as if there were no hint" {
  (seed, keys, paid, best) = each(
    (4, "{right_key}?{left_key}1tram\r", 40, "TRAM from MART, to Wanda Farr, for $130"),
    (1, "2darts\r", 140, "CAULDRON from BARBER, to Madame Zora, for $170"),
  )

  var player = Player(seed)
  slip = player.press(keys)
  expect slip.contains("Till ${paid} ") and slip.contains("Best sale  {best} ")
}

test "someone with no word in reach walks out with their trade-ins" {
  var player = Player(11)
  opening = counter_of(player.press(""))
  expect opening[0].starts_with("▸ drinks") and opening[1].starts_with("weather")

  slip = player.press("123tequila\r")
  expect slip.contains("Paid       $70 + $10 tip ") and slip.contains("Scrapped   4 curves ")
  expect slip.contains("In drawer  1 short bar, 3 diagonals, 3 curves ")
  expect slip.contains("Mr. Pluvio walked out")

  next = counter_of(player.press("\r"))
  expect player.state.shop.stock.rack.map(sign => sign.word.text) == ["SPA"]
  expect next[0].starts_with("▸ clothes") and next[1].starts_with("animals")
}

test "the longest receipt fits, with letters as large as ever" {
  var player = Player(11)
  _ = player.press("123tequila\r")
  edit sold = player.state.receipt else panic("TEQUILA sells")
  signs = List.filled(4, Word("VACANCY"))
  sold.best = Offer {
    customer: "Monsieur Yves",
    sign: Word("WAISTCOAT"),
    taken_apart: signs,
    pay: 180,
  }

  sold.beats = flight_beats

  slip = player.press("")
  expect slip.contains("Monsieur Yves, for $180")
  expect not slip.contains("…") and slip.contains("walked out") and slip.contains("Esc quit")
  expect slip.lines().count(row => row.chars.any(part => 0x2800 <= Int(part) <= 0x28ff)) == 6
}
