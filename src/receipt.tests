import ./offer { Offer }
import ./players { Player, left_key, right_key }
import ./screens { counter_of, rows_with_tubes }

test "once the tubes have landed, the wall shows just the sign that was sold, all lit" {
  var player = Player(), shown = Frame.new((78, 12)), expected = Frame.new((78, 12))
  _ = player.press("12bingo\r")
  receipt = player.app.receipt else panic("BINGO sells")
  paint_sale(edit shown, Receipt { ..receipt, beats: flight_beats })
  neon.paint_word(edit expected, Word("BINGO"), Word("BINGO").tubes)
  expect shown.text() == expected.text()
}

test "the best sale covers everyone who was waiting, as if there were no hint" {
  (seed, keys, paid, best) = each(
    (4, "{right_key}?{left_key}1tram\r", 40, "TRAM from MART, to Wanda Farr, for $130"),
    (1, "2darts\r", 140, "CAULDRON from BARBER, to Madame Zora, for $170"),
  )

  var player = Player(seed)
  slip = player.press(keys)
  expect slip.contains("Till ${paid} ") and slip.contains("Best sale  {best} ")
}

test "someone with no word in reach walks out with their trade-ins" {
  var player = Player(11)
  opening = counter_of(player.press(""))
  expect opening[0].starts_with("▸ drinks") and opening[1].starts_with("weather")

  slip = player.press("123tequila\r")
  expect slip.contains("Paid       $70 + $10 tip ") and slip.contains("Scrapped   4 curves ")
  expect slip.contains("In drawer  1 short bar, 3 diagonals, 3 curves ")
  expect slip.contains("Mr. Pluvio walked out")

  next = counter_of(player.press("\r"))
  expect player.app.game.stock.rack.map(sign => sign.word.text) == ["SPA"]
  expect next[0].starts_with("▸ clothes") and next[1].starts_with("animals")
}

test "the longest receipt fits, with letters as large as ever" {
  var player = Player(11)
  _ = player.press("123tequila\r")
  edit receipt = player.app.receipt else panic("TEQUILA sells")
  signs = List.filled(4, Word("VACANCY"))
  receipt.best = Offer {
    customer: "Monsieur Yves",
    sign: Word("WAISTCOAT"),
    taken_apart: signs,
    pay: 180,
  }

  receipt.beats = flight_beats

  slip = player.press("")
  expect slip.contains("Monsieur Yves, for $180")
  expect not slip.contains("…") and slip.contains("walked out") and slip.contains("Esc quit")
  expect rows_with_tubes(slip) == 6
}

test "a customer's thanks suit the sale" {
  (hook, sign, paid, reply) = each(
    (2, "DARTS", "$50 + $40 tip + $50 anagram bonus", "And not one tube left over. That's art."),
    (3, "CRICKET", "$70 + $20 tip", "You'd never know it had said anything else."),
    (3, "JACKPOT", "$70 + $10 tip", "They'll read that from across town."),
    (1, "TAG", "$30 + $10 tip", "Neat work. Keep the change."),
    (3, "BOXING", "$60", "That will do nicely."),
  )

  var player = Player()
  slip = player.press("{hook}{sign}\r")
  expect slip.contains("Paid       {paid}  ") and slip.contains("Pinball Pia: “{sign}! {reply}”")
}

test "a tie for the best sale goes to the fewest tubes apart, and then the leftmost customer" {
  (seed, keys, best) = each(
    // TRAM from MART is for someone further left, but takes 12 tubes apart in place of 9.
    (9, "13jet\r", "SARI from BAR, to Monsieur Yves, for $130"),
    // SARI from BAR takes as many tubes apart, but is for someone further right.
    (241, "13ale\r", "SODA from CABS, to Big Lou, for $130"),
  )

  var player = Player(seed)
  expect player.press(keys).contains("Best sale  {best} ")
}

test "a tie for one customer's best sale goes to the older signs, and then the earlier word" {
  (seed, keys, best) = each(
    // LOANS has the same tubes as SALON, but hangs on a later hook.
    (211, "12ace\r", "DARTS from SALON, to Pinball Pia, for $140"),
    // FROSTING pays as much from the same signs, but is later in the book.
    (148, "12bud\r", "CHOCOLATE from FUEL + BAGELS, to Auntie Bao, for $110"),
  )

  var player = Player(seed)
  expect player.press(keys).contains("Best sale  {best} ")
}

test "two customers can walk out at once" {
  var player = Player(133)
  slip = player.press("{right_key}123nectar\r")
  expect slip.contains("Dr. Okonkwo and Indigo Joe walked out: no word in reach.")
}
