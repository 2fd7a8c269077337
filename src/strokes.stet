// The shape of each letter, tube by tube.
import ./tubes { Kind }
import ./word { Word }

// A letter fills a box of this size. Its top left corner is (0, 0).
pub const letter_width = 12.0
pub const letter_height = 20.0

const points_per_stroke = 21

pub data Point { x: F64, y: F64 }

// Straight tubes have as many points as curves, so that any stroke can be blended into another.
pub data Stroke { kind: Kind, points: List<Point> } where points.size == points_per_stroke

pub fn Point.toward(self, goal: Point, share: F64) -> Point {
  Point { x: @x + (goal.x - @x) * share, y: @y + (goal.y - @y) * share }
}

pub fn Stroke.toward(self, goal: Stroke, share: F64) -> Stroke {
  var blend = self
  for at, edit point in blend.points { point = point.toward(goal.points[at], share) }
  blend
}

// Scales the stroke, and then moves it right and down.
pub fn Stroke.placed(self, right: F64, down: F64, scale: F64 = 1.0) -> Stroke {
  points = @points.map(each => Point { x: each.x * scale + right, y: each.y * scale + down })
  Stroke { kind: @kind, points }
}

fn traced(kind: Kind, point_at: fn(F64) -> Point) -> Stroke {
  Stroke {
    kind,
    points: List.filled_by(points_per_stroke, at => point_at(F64(at) / F64(points_per_stroke - 1))),
  }
}

fn line(kind: Kind, x1: F64, y1: F64, x2: F64, y2: F64) -> Stroke {
  traced(kind, share => Point { x: x1, y: y1 }.toward(Point { x: x2, y: y2 }, share))
}

fn upright(x: F64) -> Stroke { line(:long, x, 0, x, letter_height) }
fn stub(x: F64, top: F64, bottom: F64) -> Stroke { line(:short, x, top, x, bottom) }
fn bar(y: F64, left: F64, right: F64) -> Stroke { line(:short, left, y, right, y) }
fn slant(x1: F64, y1: F64, x2: F64, y2: F64) -> Stroke { line(:diagonal, x1, y1, x2, y2) }

// Part of a slightly squared ellipse. Its angles are in degrees, clockwise from three o'clock.
fn arc(center: (F64, F64), radii: (F64, F64), from: F64, to: F64) -> Stroke {
  traced(:curve, share => {
    angle = (from + (to - from) * share).to_radians()
    Point {
      x: center.0 + radii.0 * bulged(angle.cos()),
      y: center.1 + radii.1 * bulged(angle.sin()),
    }
  })
}

fn bulged(value: F64) -> F64 { value * (1.3 - 0.3 * value * value) }

fn letter_strokes(letter: u8) -> List<Stroke> {
  match letter {
    'A' => [slant(0, 20, 6, 0), slant(6, 0, 12, 20), bar(14, 4, 8)]
    'B' => [upright(0), arc((2, 5), (9, 5), -90, 90), arc((2, 15), (10, 5), -90, 90)]
    'C' => [arc((6.5, 10), (6.5, 10), 35, 325)]
    'D' => [upright(0), arc((2, 10), (10, 10), -90, 90)]
    'E' => [upright(0), bar(0, 2, 11), bar(10, 2, 9), bar(20, 2, 11)]
    'F' => [upright(0), bar(0, 2, 11), bar(10, 2, 9)]
    'G' => [arc((6, 10), (6, 10), 10, 320), bar(10, 6, 12)]
    'H' => [upright(0), upright(12), bar(10, 2, 10)]
    'I' => [upright(6)]
    'J' => [stub(10, 0, 10), arc((5, 12), (5, 8), 0, 165)]
    'K' => [upright(0), slant(2, 10, 11, 0), slant(3, 10, 12, 20)]
    'L' => [upright(0), bar(20, 2, 11)]
    'M' => [upright(0), upright(12), slant(2, 1, 6, 12), slant(6, 12, 10, 1)]
    'N' => [upright(0), upright(12), slant(2, 1, 10, 19)]
    'O' => [arc((6, 10), (6, 10), 90, 270), arc((6, 10), (6, 10), -90, 90)]
    'P' => [upright(0), arc((2, 6), (10, 6), -90, 90)]
    'Q' => [arc((6, 10), (6, 10), 90, 270), arc((6, 10), (6, 10), -90, 90), slant(6, 11, 12, 20)]
    'R' => [upright(0), arc((2, 5), (9, 5), -90, 90), slant(5, 12, 12, 20)]
    'S' => [arc((6, 5), (5.5, 5), 90, 335), arc((6, 15), (6, 5), -90, 155)]
    'T' => [line(:long, 6, 2, 6, 20), bar(0, 0, 12)]
    'U' => [stub(0, 0, 10), stub(12, 0, 10), arc((6, 12), (6, 8), 0, 180)]
    'V' => [slant(0, 0, 6, 20), slant(6, 20, 12, 0)]
    'W' => [slant(0, 0, 3, 20), slant(3, 20, 6, 7), slant(6, 7, 9, 20), slant(9, 20, 12, 0)]
    'X' => [slant(0, 0, 12, 20), slant(12, 0, 0, 20)]
    'Y' => [slant(0, 0, 6, 10), slant(12, 0, 6, 10), stub(6, 12, 20)]
    'Z' => [bar(0, 1, 12), slant(12, 2, 0, 18), bar(20, 0, 11)]
    else => panic("a word has only capital letters")
  }
}

// The word's tubes, letter by letter, centered in a box whose top left corner is (0, 0). A word
// that's too big for the box is first squeezed together, and then shrunk.
pub fn lay_out(sign: Word, width: F64, height: F64) -> List<Stroke> {
  if sign.text.is_empty() { return [] }

  count = F64(sign.text.size)
  scale = min(min(width / (count * 16.0), height / (letter_height + 4.0)), 1.0)
  pitch = snapped(min(width / count, 20.0 * scale), 2)
  left = snapped((width - pitch * (count - 1.0) - letter_width * scale) / 2.0, 2)
  margin = (height - letter_height * scale) / 2.0
  top = if margin < 2.0 { 0.0 } else { snapped(margin - 2.0, 4) + 2.0 }

  var all = List<Stroke>()
  for at, letter in sign.text.bytes {
    for stroke in letter_strokes(letter) {
      all.push(stroke.placed(left + pitch * F64(at), top, scale))
    }
  }

  all
}

// Lays out several words side by side, with a letter's room between them.
pub fn lay_out_row(signs: [Word], width: F64, height: F64) -> List<Stroke> {
  if signs.is_empty() { return [] }

  pitch = width / F64(signs.sum(sign => sign.text.size + 1) - 1)
  var all = List<Stroke>(), left = 0.0
  for sign in signs {
    room = pitch * F64(sign.text.size)
    all += lay_out(sign, room, height).map(stroke => stroke.placed(snapped(left, 2), 0))
    left += room + pitch
  }

  all
}

// A cell of the terminal is 2 units by 4, and has one color. Letters are lined up with the cells,
// so that few of those are shared by two tubes.
fn snapped(length: F64, step: F64) -> F64 { (length / step).floor() * step }
