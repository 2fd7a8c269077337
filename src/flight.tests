import ./word { Word }

// The kind and the starting point of each stroke that's above the drawer.
fn in_sight(all: [Stroke]) -> List<Text> {
  visible = all.filter(each => each.points.any(point => point.y < 28.0))
  visible
    .map(each => "{each.kind} {each.points[0].x.to_fixed(2)} {each.points[0].y.to_fixed(2)}")
    .sorted()
}

test "a flight starts as the old signs and ends as the new one" {
  from = strokes.lay_out_row([Word("MOTEL"), Word("BAR")][..each(0..=2)], 156, 28)
  to = strokes.lay_out(Word(each("OWL", "OCTOPUS")), 156, 28)
  expect in_sight(in_flight(from, to, 28, 0)) == in_sight(from)
  expect in_sight(in_flight(from, to, 28, 1)) == in_sight(to)
}
