import ./players { Player }

test "once the tubes have landed, the wall shows just the sign that was sold, all lit" {
  var player = Player(), shown = Frame.new((78, 12)), expected = Frame.new((78, 12))
  _ = player.press("12onion\r")
  sold = player.state.receipt else panic("ONION sells")
  paint_sale(edit shown, Receipt { ..sold, beats: flight_beats })
  neon.paint_word(edit expected, Word("ONION"), Word("ONION").tubes)
  expect shown.text() == expected.text()
}
