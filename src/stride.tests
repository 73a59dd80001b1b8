import random
import ./bounds { Bounds }

const square = "0 0\n1 0\n1 1\n0 1\n"

fn is_same_loop(a: Stride, b: Stride, tolerance: F32) -> Bool {
  every i in 0..mark_count { (a.marks[i] - b.marks[i]).length() <= tolerance }
}

test "marks go evenly round the loop, centered and to size" {
  marks = from_doodle(square, 60).marks
  expected = [(0, -30, -30), (256, 0, -30), (512, 30, -30), (1024, 30, 30), (1792, -30, 0)]
  for (index, x, y) in expected {
    expect (marks[index] - vec2(F32(x), F32(y))).length() < 0.001
  }
}

test "units, spacing, repeats and spelling don't change the stride" {
  doodle = each(
    "100 500\n300 500\n300 700\n100 700",
    "0 0\n0.1 0\n0.2 0\n1 0\n1 0\n1 1\n0 1\n0 0\n",
    "\u{feff}# a square\r\n0,0\r\n\r\n 1 , 0  # a corner\r\n1\t1\r\n+0 1e0\r\n",
    "-1.7e308 -1.7e308\n1.7e308 -1.7e308\n1.7e308 1.7e308\n-1.7e308 1.7e308",
    "0 0\n1e-300 0\n1e-300 1e-300\n0 1e-300",
  )
  expect is_same_loop(from_doodle(doodle, 60), from_doodle(square, 60), 0.001)
}

test "a staircase of pixels counts as the slope that it stands for" {
  var staircase = "0 400\n"
  for i in 0..400 { staircase.add("{i} {i}\n{i + 1} {i}\n") }
  staircase.add("400 400\n")
  expect is_same_loop(from_doodle(staircase, 60), from_doodle("0 1\n0 0\n1 1", 60), 1.5)
}

test "a heel and a toe that are drawn in short steps aren't cut off" {
  doodle = "50 0\n98.5 0\n100 0\n98.5 1\n50 20\n1.5 1\n0 0\n1.5 0\n"
  expect Bounds(from_doodle(doodle, 150).marks).size().x.is_near(150.0, 0.2)
}

// A wide, tall or thin loop with sharp corners, whose sides are drawn in steps of any length.
fn any_traced_loop(edit rng: random.Rng) -> List<Point> {
  (width, height) = (F64(rng.between(1, 100)), F64(rng.between(1, 100)))
  corners = List.filled_by(rng.between(3, 6), _ => vec2(width * rng.float(), height * rng.float()))
  var points = List<Point>()
  for i, corner in corners {
    side = corners[(i + 1) % corners.size] - corner
    steps = rng.between(1, 150)
    for step in 0..steps {
      points.push((corner + side * (F64(step) / F64(steps))).to_f32())
    }
  }

  points
}

test "however finely it's drawn, a stride has the size asked for and the doodle's proportions" (
  seed: u32,
  size: StrideSize,
) {
  var rng = random.new(seed)
  points = any_traced_loop(edit rng)
  marks = from_doodle(points.map(point => "{point.x} {point.y}").join("\n"), size).marks

  // A few of these loops cross their start and run on. They have the proportions of what's left.
  var left = points.map(point => point.to_f64())
  _ = overlap.trim(edit left)
  drawn = Bounds(left.map(point => point.to_f32())).size()
  wanted = drawn * (F32(size) / drawn.max_abs_component())

  // Each end may fall halfway between two marks.
  spacing = List.filled_by(mark_count - 1, i => (marks[i + 1] - marks[i]).length()).max()
  expect spacing is some(gap) and (Bounds(marks).size() - wanted).max_abs_component() <= gap + 0.001
}

test "what's left of a doodle that runs on has the full size" {
  lap = "64 0\n0 0\n32 40\n96 40\n128 2\n"
  lifted = from_doodle("{lap}64 2", 150)
  expect not lifted.ran_on and Bounds(lifted.marks).size().x.is_near(150.0, 0.2)
  expect from_doodle("{lap}-4 2", 150) == Stride { ..lifted, ran_on: true }
}

test "a doodle that isn't a loop of points is refused" {
  expect from_doodle("", 60) fails :too_few_points
  expect from_doodle("0 0\n1 1\n", 60) fails :too_few_points
  expect from_doodle("2 3\n2 3\n2 3\n", 60) fails :no_extent

  line = each("1", "1 2 3", "1,2,", "1,5 2,5", "x y", "nan 0", "0 inf", "1e999 0")
  expect from_doodle("0 0\n\n{line}\n1 1\n", 60) fails :bad_line(3)
}

test "any points make a stride of the right size, or are refused" (
  points: List<(F64, F64)>,
  size: StrideSize,
) {
  doodle = points.map(((x, y)) => "{x} {y}").join("\n")
  stride = from_doodle(doodle, size) catch _ { return }
  expect stride.marks.all(mark => mark.max_abs_component() <= F32(size))
  expect stride.marks.any(mark => mark.max_abs_component() >= 0.45 * F32(size))
}
