import ./players { Player }

test "once the tubes have landed, the wall shows just the sign that was sold, all lit" {
  var player = Player(), shown = Frame.new((78, 12)), expected = Frame.new((78, 12))
  _ = player.press("12bingo\r")
  sold = player.state.receipt else panic("BINGO sells")
  paint_sale(edit shown, Receipt { ..sold, beats: flight_beats })
  neon.paint_word(edit expected, Word("BINGO"), Word("BINGO").tubes)
  expect shown.text() == expected.text()
}
