// Paints tubes in braille dots, with a glow on the wall behind them.
import extra/tui { Frame, Style }
import ./palette { Rgb }
import ./strokes { Point, Stroke }
import ./tubes { Kind, Tubes }
import ./word { Word }

data Tube { stroke: Stroke, is_lit: Bool }

// Hands out the available tubes from left to right. The strokes that go without stay dark.
fn light(all: [Stroke], available: Tubes) -> List<Tube> {
  claim result.size == all.size
  claim every at in 0..all.size { identical(result[at].stroke, all[at]) }

  // As many tubes of each kind light up as there's glass for.
  claim every kind: Kind {
    result.count(tube => tube.stroke.kind == kind and tube.is_lit)
      == min(all.count(stroke => stroke.kind == kind), available.count(kind))
  }

  List.filled_by(all.size, at => {
    kind = all[at].kind
    Tube {
      stroke: all[at],
      is_lit: all[..at].count(each => each.kind == kind) < available.count(kind),
    }
  })
}

// The size of a frame in dots.
pub fn extent(frame: Frame) -> (F64, F64) { (F64(frame.columns * 2), F64(frame.rows * 4)) }

pub fn paint_word(edit frame: Frame, sign: Word, available: Tubes) {
  (width, height) = extent(frame)
  paint(edit frame, light(strokes.lay_out(sign, width, height), available))
}

pub fn paint_strokes(edit frame: Frame, all: [Stroke], is_lit: Bool = true) {
  paint(edit frame, all.map(stroke => Tube { stroke, is_lit }))
}

fn paint(edit frame: Frame, all: [Tube]) {
  var wall = Wall {
    columns: frame.columns,
    rows: frame.rows,
    cells: List.filled(frame.columns * frame.rows, Cell {}),
  }

  for tube in all { wall.hang(tube) }

  has_glow = palette.has_glow()
  for row in 0..wall.rows {
    for column in 0..wall.columns {
      cell = wall.cells[row * wall.columns + column]
      behind = if has_glow { wall.glow(column, row) } else { palette.night }
      style = Style {
        color: (cell.gas else palette.dead_glass).color(),
        background: behind.color(),
        bold: cell.gas is not none,
      }

      frame.put(column, row, cell.text(), style)
    }
  }
}

data Cell { dots: u8 = 0, gas: Rgb? = none }

// The bit of a braille character for each of its dots, by row and column.
const dot_bits: [[u8; 2]; 4] = [[0x01, 0x08], [0x02, 0x10], [0x04, 0x20], [0x40, 0x80]]

fn Cell.text(self) -> Text {
  if @dots == 0 { return " " }
  pattern = Char.of(0x2800 + u32(@dots)) else panic("Unicode has all 256 braille patterns")
  "{pattern}"
}

data Wall { columns: Size, rows: Size, cells: List<Cell> }

fn Wall.position(self, column: Int, row: Int) -> Int? {
  if 0 <= column < @columns and 0 <= row < @rows { row * @columns + column } else { none }
}

// A lit tube is two dots thick and a dark one is one, so they differ without color.
fn Wall.hang(edit self, tube: Tube) {
  gas = palette.gas(tube.stroke.kind)
  for (x, y) in dots_along(tube.stroke) {
    if tube.is_lit {
      for (right, down) in [(0, 0), (1, 0), (0, 1), (1, 1)] { @mark(x + right, y + down, gas) }
    } else {
      @mark(x, y, none)
    }
  }
}

// A stroke's points can be several dots apart, so straight lines join them. Each dot touches the
// one before it, if only at a corner.
fn dots_along(stroke: Stroke) -> List<(Int, Int)> {
  var dots: List<(Int, Int)> = [(nearest(stroke.points[0].x), nearest(stroke.points[0].y))]
  for point in stroke.points[1..] {
    (x, y) = dots[dots.size - 1]
    (right, down) = (nearest(point.x) - x, nearest(point.y) - y)
    steps = max(right.abs(), down.abs())
    for step in 1..=steps {
      share = F64(step) / F64(steps)
      dots.push((x + nearest(F64(right) * share), y + nearest(F64(down) * share)))
    }
  }

  dots
}

fn nearest(value: F64) -> Int {
  (value + 0.5).floor().to_int() else panic("a stroke's points are finite")
}

// A dot that's off the wall is left out.
fn Wall.mark(edit self, x: Int, y: Int, gas: Rgb?) {
  at = @position(x.floor_div(2), y.floor_div(4)) else return
  edit cell = @cells[at]
  cell.dots |= dot_bits[y % 4][x % 2]
  cell.gas = gas else cell.gas
}

// The color of the wall behind a cell, with the light of the tubes around it.
fn Wall.glow(self, column: Int, row: Int) -> Rgb {
  var shade = palette.night
  for down in -1..=1 {
    for right in -2..=2 {
      at = @position(column + right, row + down) else continue
      gas = @cells[at].gas else continue

      // A cell is twice as tall as it's wide.
      shade = shade.lit_by(gas, 0.07 / F64(1 + right * right + 4 * down * down))
    }
  }

  shade
}
