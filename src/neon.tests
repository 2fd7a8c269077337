fn picture(text: Str, available: Tubes) -> List<Text> {
  var frame = Frame.new((8, 6))
  paint_word(edit frame, Word(text), available)
  frame.text().lines().map(line => "{line.trim()}")
}

test "a tube that's there is thick, and one that's missing is thin" {
  expect picture("I", Tubes { long: 1 }) == ["⣤", "⣿", "⣿", "⣿", "⣿", "⣿"]
  expect picture("I", Tubes { short: 9 }) == ["⡄", "⡇", "⡇", "⡇", "⡇", "⠇"]
}

test "a tube has its gas's color only when it's there" {
  (text, kind) = each(("I", Kind.long), ("Z", Kind.short), ("X", Kind.diagonal), ("C", Kind.curve))
  is_there = each(true, false)
  var frame = Frame.new((8, 6))
  paint_word(edit frame, Word(text), if is_there { Word(text).tubes } else { Tubes {} })
  colors = frame.runs().flat_map(row => {
    row.filter(run => not run.text.is_blank()).map(run => run.style.color)
  })

  expect colors.has(palette.gas(kind).color()) == is_there
  expect colors.has(palette.dead_glass.color()) == not is_there
}

test "the dark tubes are just the missing ones" (letters: List<word.Letter>, counts: [u8; 4]) {
  sign = Word(letters.first_items(word.max_letters).map(letter => "{Char(letter)}").join(""))
  available = Tubes { long: counts[0], short: counts[1], diagonal: counts[2], curve: counts[3] }
  all = light(strokes.lay_out(sign, 156, 24), available)
  for kind in Kind.all {
    dark = all.count(tube => tube.stroke.kind == kind and not tube.is_lit)
    expect dark == sign.tubes.beyond(available).count(kind)
  }
}

test "a word can be painted on a frame of any size" {
  var frame = Frame.new((each(0, 1, 7, 80, 300), each(0, 1, 6, 50)))
  paint_word(edit frame, Word("QUIZ"), Tubes { curve: 2 })
  expect frame.text().is_blank() == (frame.columns == 0 or frame.rows == 0)
}
