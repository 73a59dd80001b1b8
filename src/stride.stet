// Reads a doodle, and turns it into the stride that the foot should follow.
import vectors { Vec2, vec2 }
import ./overlap

// A position in millimeters, with y upward.
pub type Point = Vec2<F32>

// The longer side of the stride, in millimeters. Rods that fit on one sheet suit this range.
pub type StrideSize = Int where 20 <= it <= 150

pub const mark_count = 2048

pub data Stride {
  // Points at equal distances along the loop, in the order that it was drawn. Their mean is (0, 0).
  marks: [Point; mark_count],
  size: StrideSize,
  ran_on: Bool,  // The pen went past its start, and the rest of the doodle was left out.
}

pub type DoodleError = bad_line(Int) | too_few_points | no_extent

pub DoodleError is Shown {
  fn text(self) -> Text {
    match self {
      :bad_line(number) => "line {number}: expected two numbers, as in 12.5 -3"
      :too_few_points => "a doodle needs at least 3 points"
      :no_extent => "all of the doodle's points are in the same place"
    }
  }
}

// Steps shorter than this share of the doodle's size are put down to a shaky hand or to pixels.
// They would make one stretch of the loop seem longer than it is.
const jitter = 0.02

pub fn from_doodle(doodle: Str, size: StrideSize) -> Stride {
  var points = parse_points(doodle)
  if points.size < 3 { fail DoodleError.too_few_points }

  ran_on = overlap.trim(edit points)
  marks = spread_evenly(without_jitter(fit_in_unit_square(points)))
  var center = Vec2.zero<F64>()
  for mark in marks { center += mark / F64(mark_count) }

  var stride = Stride { marks: [Vec2.zero<F32>(); mark_count], size, ran_on }
  for i, mark in marks { stride.marks[i] = ((mark - center) * F64(size)).to_f32() }
  stride
}

fn parse_points(doodle: Str) -> List<Vec2<F64>> {
  var points = List<Vec2<F64>>()
  for index, line in doodle.trim_prefix("\u{feff}").lines() {
    (content, _) = line.cut('#')
    if content.is_blank() { continue }
    points.push(parse_point(content) else fail DoodleError.bad_line(index + 1))
  }

  points
}

fn parse_point(line: Str) -> Vec2<F64>? {
  fields = if line.has(',') { line.split(',').list() } else { line.words().list() }
  [x, y] = fields else return none
  vec2(try x.trim().to_float(), try y.trim().to_float())
}

// Moves and scales the points so that their longer side runs from 0 to 1.
fn fit_in_unit_square(points: [Vec2<F64>]) -> List<Vec2<F64>> {
  // Halving comes first, since the distance between two huge numbers could overflow.
  halves = points.map(point => point / 2.0)
  var low = halves[0], high = halves[0]
  for half in halves { (low, high) = (low.min(half), high.max(half)) }

  extent = (high - low).max_abs_component()
  if extent == 0.0 { fail DoodleError.no_extent }
  halves.map(half => (half - low) / extent)
}

// The outermost point on each side is always kept, so that the loop keeps its width and height.
fn without_jitter(points: [Vec2<F64>]) -> List<Vec2<F64>> {
  outermost = [
    points.find_min_by(point => point.x),
    points.find_max_by(point => point.x),
    points.find_min_by(point => point.y),
    points.find_max_by(point => point.y),
  ]

  var kept: List<Vec2<F64>> = [points[0]]
  for i in 1..points.size {
    step = points[i] - kept[kept.size - 1]
    if step.length() >= jitter or outermost.has(i) { kept.push(points[i]) }
  }

  kept
}

fn spread_evenly(corners: [Vec2<F64>]) -> [Vec2<F64>; mark_count] {
  sides = List.filled_by(corners.size, i => corners[(i + 1) % corners.size] - corners[i])
  spacing = sides.sum(side => side.length()) / F64(mark_count)

  var marks = [corners[0]; mark_count], side = 0, side_start = 0.0
  for i in 1..mark_count {
    distance = F64(i) * spacing
    while side_start + sides[side].length() <= distance {
      side_start += sides[side].length()
      side += 1
    }

    marks[i] = corners[side] + sides[side] * ((distance - side_start) / sides[side].length())
  }

  marks
}
