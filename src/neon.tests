import ./flight
import ./players { Player }
import ./screens { is_braille }

fn picture(text: Str, available: Tubes) -> List<Text> {
  var frame = Frame.new((8, 6))
  paint_word(edit frame, Word(text), available)
  frame.text().lines().map(line => "{line.trim()}")
}

test "a tube that's there is thick, and one that's missing is thin" {
  expect picture("I", Tubes { long: 1 }) == ["⣤", "⣿", "⣿", "⣿", "⣿", "⣿"]
  expect picture("I", Tubes { short: 9 }) == ["⡄", "⡇", "⡇", "⡇", "⡇", "⠇"]
}

test "a tube has its gas's color only when it's there" {
  (text, kind) = each(("I", Kind.long), ("Z", Kind.short), ("X", Kind.diagonal), ("C", Kind.curve))
  is_there = each(true, false)
  var frame = Frame.new((8, 6))
  paint_word(edit frame, Word(text), if is_there { Word(text).tubes } else { Tubes {} })
  colors = frame.runs().flat_map(row => {
    row.filter(run => not run.text.is_blank()).map(run => run.style.color)
  })

  expect colors.has(palette.gas(kind).color()) == is_there
  expect colors.has(palette.dead_glass.color()) == not is_there
}

test "the dark tubes are just the missing ones" (letters: List<word.Letter>, counts: [u8; 4]) {
  sign = Word(letters.first_items(word.max_letters).map(letter => "{Char(letter)}").join(""))
  available = Tubes { long: counts[0], short: counts[1], diagonal: counts[2], curve: counts[3] }
  all = light(strokes.lay_out(sign, 156, 24), available)
  for kind in Kind.all {
    dark = all.count(tube => tube.stroke.kind == kind and not tube.is_lit)
    expect dark == sign.tubes.beyond(available).count(kind)
  }
}

test "a word can be painted on a frame of any size" {
  var frame = Frame.new((each(0, 1, 7, 80, 300), each(0, 1, 6, 50)))
  paint_word(edit frame, Word("QUIZ"), Tubes { curve: 2 })
  expect frame.text().is_blank() == (frame.columns == 0 or frame.rows == 0)
}

// Reads the braille dots back from a screen, by Unicode's numbering of them.
fn dots_in(screen: Str) -> Set<(Int, Int)> {
  places = [(0, 0), (0, 1), (0, 2), (1, 0), (1, 1), (1, 2), (0, 3), (1, 3)]
  var dots = Set<(Int, Int)>()
  for row, text in screen.lines() {
    for column, cell in text.char_list() {
      if not is_braille(cell) { continue }
      for bit, (x, y) in places {
        if ((Int(cell) >> bit) & 1) == 1 { dots.add((2 * column + x, 4 * row + y)) }
      }
    }
  }

  dots
}

// Dots that touch at a corner are in the same piece.
fn pieces_in(screen: Str) -> Int {
  var unseen = dots_in(screen), pieces = 0
  while not unseen.is_empty() {
    pieces += 1
    var reached: List<(Int, Int)> = [unseen.keys()[0]]
    while reached.pop() is some((x, y)) {
      if not unseen.has((x, y)) { continue }
      unseen.swap_remove((x, y))
      for down in -1..=1 {
        reached += [(x - 1, y + down), (x, y + down), (x + 1, y + down)]
      }
    }
  }

  pieces
}

test "a lit C is in one piece, and G is in two at most" {
  var player = Player(1, each((80, 24), (160, 50)))
  expect pieces_in(player.press("3c")) == 1
  expect 1 <= pieces_in(player.press(" g")) <= 2
}

test "a dark C is in one piece, and has fewer dots than a lit one" {
  var player = Player()
  dark = player.press("c")
  expect pieces_in(dark) == 1
  expect dots_in(dark).size < dots_in(player.press("3")).size
}

fn alone(stroke: Stroke, size: (Int, Int), is_lit: Bool) -> Text {
  var frame = Frame.new(size)
  paint_strokes(edit frame, [stroke], is_lit)
  frame.text()
}

fn is_on_wall(stroke: Stroke, size: (Int, Int)) -> Bool {
  (width, height) = extent(Frame.new(size))
  stroke.points.all(point => -0.5 <= point.x < width - 0.5 and -0.5 <= point.y < height - 0.5)
}

fn expect_unbroken(stroke: Stroke, size: (Int, Int)) {
  (lit, dark) = (alone(stroke, size, true), alone(stroke, size, false))
  expect pieces_in(lit) == 1
  expect pieces_in(dark) == 1
  expect dots_in(lit).has_all(dots_in(dark))
}

test "each tube of each letter is in one piece at any size, lit or dark" {
  letter = Word("{Char(u8(each(65..=90)))}")
  for columns in 1..=8 {
    for rows in 1..=7 {
      for stroke in strokes.lay_out(letter, F64(2 * columns), F64(4 * rows)) {
        // A wall of one column can cut off a letter's right side.
        if columns > 1 or is_on_wall(stroke, (columns, rows)) {
          expect_unbroken(stroke, (columns, rows))
        }
      }
    }
  }
}

fn is_near(dot: (Int, Int), point: Point) -> Bool {
  (F64(dot.0) - point.x).abs() < 2.0 and (F64(dot.1) - point.y).abs() < 2.0
}

test "a dark tube follows the whole of its stroke, with no more than half the dots of a lit one" {
  for stroke in strokes.lay_out(Word("{Char(u8(each(65..=90)))}"), 16, 24) {
    dark = dots_in(alone(stroke, (8, 6), false))
    expect dark.all(dot => stroke.points.any(point => is_near(dot, point)))
    expect stroke.points.all(point => dark.any(dot => is_near(dot, point)))
    expect 2 * dark.size <= dots_in(alone(stroke, (8, 6), true)).size
  }
}

type Letters = List<word.Letter> where it.size <= word.max_letters
type Percent = Int where 0 <= it <= 100

fn spelled(letters: Letters) -> Word { Word(letters.map(letter => "{Char(letter)}").join("")) }

test "a flying tube is in one piece while it's wholly on the wall" (
  old_signs: [Letters; 2],
  new_sign: Letters,
  progress: Percent,
  is_narrow: Bool,
) {
  size = if is_narrow { (38, 5) } else { (78, 12) }
  (width, height) = extent(Frame.new(size))
  from = strokes.lay_out_row(old_signs.map(letters => spelled(letters)), width, height)
  to = strokes.lay_out(spelled(new_sign), width, height)
  for stroke in flight.in_flight(from, to, height, F64(progress) / 100.0) {
    if is_on_wall(stroke, size) { expect_unbroken(stroke, size) }
  }
}
