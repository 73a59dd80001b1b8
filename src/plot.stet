// Draws two loops side by side in a terminal, to one scale, in Braille dots.
import ./bounds { Bounds }
import ./stride { Point }

// A cell is 2 dots wide and 4 high, which makes dots about square. Two plots fit in 80 columns.
const columns = 36
const last_dot = 2 * columns - 1
const gap = "    "

const blank_braille = 0x2800
const dot_bits: [[u32; 2]; 4] = [[0x01, 0x08], [0x02, 0x10], [0x04, 0x20], [0x40, 0x80]]

pub data Loop { title: Str, points: [Point] }

pub fn side_by_side(left: Loop, right: Loop) -> Text {
  bounds = Bounds(left.points + right.points)
  (left_rows, right_rows) = (draw(left.points, bounds), draw(right.points, bounds))

  var text = "{left.title.pad_end(columns)}{gap}{right.title}\n"
  for i, row in left_rows { text.add("{"{row}{gap}{right_rows[i]}".trim_end()}\n") }
  text
}

fn draw(points: [Point], bounds: Bounds) -> List<Text> {
  scale = F32(last_dot) / bounds.size().max_abs_component()
  var rows = List.filled(nearest_dot(bounds.size().y * scale) / 4 + 1, [u32(0); columns])
  for i, from in points {
    side = points[(i + 1) % points.size] - from
    steps = nearest_dot(side.max_abs_component() * scale) + 1
    for step in 0..steps {
      point = from + side * (F32(step) / F32(steps))
      x = nearest_dot((point.x - bounds.low.x) * scale)
      y = nearest_dot((bounds.high.y - point.y) * scale)
      rows[y / 4][x / 2] |= dot_bits[y % 4][x % 2]
    }
  }

  rows.map(row => row_text(row))
}

fn nearest_dot(position: F32) -> Int {
  position.round().to_int(0, last_dot) else panic("the point is within the bounds")
}

fn row_text(cells: [u32]) -> Text {
  var text = ""
  for dots in cells {
    braille = Char.of(blank_braille + dots) else panic("Braille has all 256 patterns")
    text.push_char(if dots == 0 { ' ' } else { braille })
  }

  text
}

test "both loops are closed, upright and to one scale" {
  wide = [Point { x: 0.0, y: 0.0 }, Point { x: 71.0, y: 0.0 }]
  tall = [Point { x: 0.0, y: 0.0 }, Point { x: 0.0, y: 7.0 }, Point { x: 7.0, y: 0.0 }]
  text = side_by_side(Loop { title: "a", points: wide }, Loop { title: "b", points: tall })
  expect text.lines() == ["a{" ".repeat(39)}b", "{" ".repeat(40)}⡗⢄", "{"⣀".repeat(36)}    ⣇⣀⣑⣄"]
}
