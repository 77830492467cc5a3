// Plots speed against load: the warm-ups, the line through them, and the suggested weight.
import extra/tui { Frame, Style }
import ./motion
import ./profile { Point }
import ./styles { muted }
import ./weight { Kg }

// This leaves room for a label such as "1.30".
const axis_column = 4

// A braille character has two columns of four dots. These are its bits, from the top.
const dot_bits: [[u32; 4]; 2] = [[0x01, 0x02, 0x04, 0x40], [0x08, 0x10, 0x20, 0x80]]

// Spreads the values from `low` to `high` over `dots` positions.
data Axis { low: Int, high: Int, dots: Int } where low < high and dots >= 2

fn Axis.covering(values: [Int], dots: Int) -> Axis? {
  (low, high) = (try values.min(), try values.max())
  if low < high and dots >= 2 { Axis { low, high, dots } } else { none }
}

fn Axis.dot_of(self, value: Int) -> Int { ((value - @low) * (@dots - 1)).floor_div(@high - @low) }

fn Axis.value_at(self, dot: Int) -> Int { @low + dot * (@high - @low) / (@dots - 1) }

// It draws nothing until the points differ in both load and speed.
pub fn draw(edit frame: Frame, warmups: [Point], suggested: Point?) {
  var points = copy warmups
  if suggested is some(point) { points.push(point) }
  (columns, rows) = (frame.columns - axis_column - 1, frame.rows - 1)
  x = Axis.covering(points.map(point => point.load.units), 2 * columns) else return
  y = Axis.covering(points.map(point => point.speed.units), 4 * rows) else return
  draw_axes(edit frame, x, y)

  if profile.fit(warmups) is some(line) {
    var cells = Map<(Int, Int), u32>()
    for dot in 0..x.dots {
      up = y.dot_of(line.speed_at(Kg.units(x.value_at(dot))).units)
      if not 0 <= up < y.dots { continue }
      cells.get_or_insert((dot / 2, up / 4), 0) |= dot_bits[dot % 2][3 - up % 4]
    }

    for (column, row), bits in cells {
      mark = Char.of(0x2800 + bits) else panic("any eight bits are a braille character")
      put_cell(edit frame, column, row, "{mark}", muted)
    }
  }

  for at, point in points {
    (mark, style) = if at < warmups.size {
      ("●", Style { bold: true })
    } else {
      ("◆", Style { color: :cyan })
    }

    put_cell(
      edit frame,
      x.dot_of(point.load.units) / 2,
      y.dot_of(point.speed.units) / 4,
      mark,
      style,
    )
  }
}

// Columns and rows count from the plot's bottom left corner.
fn put_cell(edit frame: Frame, column: Int, row: Int, mark: Str, style: Style) {
  frame.put(axis_column + 1 + column, frame.rows - 2 - row, mark, style)
}

fn draw_axes(edit frame: Frame, x: Axis, y: Axis) {
  (style, bottom) = (muted, frame.rows - 1)
  frame.put(0, bottom - 1, motion.format(motion.Speed.units(y.low)), style)
  frame.put(0, 0, motion.format(motion.Speed.units(y.high)), style)
  for row in 0..bottom { frame.put(axis_column, row, "│", style) }

  heaviest = " {weight.format(Kg.units(x.high))} kg"
  frame.put(0, bottom, " m/s└{weight.format(Kg.units(x.low))} " + "─".repeat(frame.columns), style)
  frame.put(frame.columns - heaviest.size, bottom, heaviest, style)
}
