test "each letter is drawn with just the tubes that it costs" {
  letter = u8(each(65..=90))
  for kind in Kind.all {
    drawn = letter_strokes(letter).count(stroke => stroke.kind == kind)
    expect drawn == word.recipe(letter).count(kind)
  }
}

test "a word stays inside its box" {
  width = each(60.0, 156.0, 400.0)
  height = each(8.0, 20.0, 24.0, 28.0)
  for stroke in lay_out(Word(each("Q", "WWWWWWWWW", "CHOCOLATE")), width, height) {
    expect stroke.points.all(point => -0.5 <= point.x < width and 0.0 <= point.y < height)
  }
}
