import random
import vectors { vec2 }

// Points are written as "0 0, 1 0". Returns what's left of them, or "whole".
fn left_of(doodle: Str) -> Text {
  var points = doodle.split(',').map(point => {
    numbers = point.words().filter_map(word => word.to_float())
    vec2(numbers[0], numbers[1])
  })

  if not trim(edit points) { return "whole" }
  points.map(point => "{point.x} {point.y}").join(", ")
}

// It sets off to the right and is 100 wide, so "near" is within 5.
const lap = "0 0, 50 0, 50 40, -50 40, -50 -10"

fn left_after_lap(rest: Str) -> Text { left_of("{lap}, {rest}").trim_prefix("{lap}, ") }

test "a doodle ends where it's closest to its start, at a point or between two" {
  expect left_after_lap("0 0, 50 0") == "0 0"
  expect left_after_lap("-4 2, 0 1, 4 2, 20 2") == "-4 2, 0 1"
  expect left_after_lap("-20 2, 20 2") == "-20 2, 0 2"
  expect left_after_lap("-10 -8, 10 12") == "-10 -8, -1 1"
  expect left_after_lap("0 0, 0 0, 50 0") == "0 0, 0 0"
}

test "the earliest of two places that are as close is the end" {
  expect left_after_lap("-9 2, 2 2, 2 -2, 20 -2") == "-9 2, 0 2"
  expect left_after_lap("-9 2, 1 2, 1 -2, 20 -2") == "-9 2, 1 2, 1 0"
}

test "exactly 5% from the start is near, in any direction" {
  expect left_after_lap("-20 5, 20 5") == "-20 5, 0 5"
  expect left_after_lap("-11 -2, 5 10") == "-11 -2, -3 4"
  expect left_after_lap("-20 5.000001, 20 5.000001") == "whole"
  expect left_after_lap("-14 -6, 6 14") == "whole"
  expect left_of("0.5 0.5, 1 0.5, 0.5 1, 0 0.55, 0.9 0.55").ends_with("0 0.55, 0.5 0.55")
}

test "a doodle that ends during a pass hasn't run on" {
  expect left_after_lap("0 0, 5 0") == "whole"
  expect left_after_lap("0 0, 5.000001 0") == "0 0"
  expect left_of(lap) == "whole"
}

test "a pass runs on only at less than a right angle from the way that the pen set off" {
  expect left_after_lap("0 0, 1 20") == "0 0"
  expect left_after_lap("0 0, 0 20") == "whole"
  expect left_after_lap("0 0, 4 0, -1 20, 30 20") == "whole"
  expect left_of("0 0, -5 0, 100 0, 50 40, 0 0, 20 0") == "0 0, -5 0, 100 0, 50 40, 0 0"
}

test "the first pass that runs on is the one that counts, even if another is closer" {
  expect left_after_lap("0 0, -20 3, 20 3") == "0 0, -20 3, 0 3"
  expect left_after_lap("-20 3, 20 3, {lap}, {lap}") == "-20 3, 0 3"
}

test "a pass counts only once the pen has been near all four sides" {
  far = each("60 0", "-60 30", "0 46", "20 -16")
  expect left_after_lap("0 0, 20 0, {far}") == "whole"
  expect left_after_lap("0 0, 20 0, 0 45") == "0 0"

  // It crosses its start just before it reaches the bottom.
  expect left_of("0 0, 100 0, 0 40, 0 -3, 20 -8") == "0 0, 100 0, 0 40, 0 -3"
}

// These two may surprise a toymaker, but they are what the rule says.
test "a wobble out of the 5% on the way back counts as running on" {
  expect left_of("0 0, 100 0, 50 9, 4.9 0.5, 5.1 0.5, 1 0") == "0 0, 100 0, 50 9, 4.9 0.5"
}

test "the rule is applied once, with the whole doodle's sides" {
  two_laps = "0 0, 100 0, 50 40, 0 0, 104 0, 50 40, 0 0"
  expect left_of("{two_laps}, 108 0, 50 40") == two_laps
  expect left_of(two_laps) == "0 0, 100 0, 50 40, 0 0"
}

test "a doodle may be flat, huge or tiny" {
  expect left_of("0 0, 9 0, 0 0, 9 0") == "0 0, 9 0, 0 0"
  expect left_of("2 3, 2 3, 2 3") == "whole"

  n = each(1.7e308, 1e-300, 1e-320)
  expect left_of("0 0, {n} 0, 0 {n}, {-n} 0, {n} 0") == "0 0, {n} 0, 0 {n}, {-n} 0, 0 0"
}

// The rule, step by step, for a doodle on a grid. It uses only whole numbers, so nothing rounds.
data Cell { x: Int, y: Int }

fn Cell.minus(self, other: Cell) -> Cell { Cell { x: @x - other.x, y: @y - other.y } }

fn Cell.dot(self, other: Cell) -> Int { @x * other.x + @y * other.y }

// The place `scaled / divisor` from the start, on the stroke that leads to point `stroke`.
data ExactPlace { stroke: Int, scaled: Cell, divisor: Int }

fn ExactPlace.is_closer_than(self, other: ExactPlace) -> Bool {
  i128(@scaled.dot(@scaled)) * other.divisor.pow(2)
    < i128(other.scaled.dot(other.scaled)) * @divisor.pow(2)
}

fn exact_closest(points: [Cell], stroke: Int) -> ExactPlace {
  from = points[stroke - 1]
  step = points[stroke].minus(from)
  divisor = max(step.dot(step), 1)
  along = (-from.dot(step)).clamp(0, divisor)
  scaled = Cell { x: from.x * divisor + step.x * along, y: from.y * divisor + step.y * along }
  ExactPlace { stroke, scaled, divisor }
}

// The points start at (0, 0).
fn model_end(points: [Cell]) -> ExactPlace? {
  (xs, ys) = (points.map(point => point.x), points.map(point => point.y))
  (left, right, bottom, top) = (try xs.min(), try xs.max(), try ys.min(), try ys.max())
  size = max(right - left, top - bottom)
  is_far = points.map(point => 400 * point.dot(point) > size * size)
  heading = points[try is_far.find(true)]
  round = try List
    .filled_by(points.size, i => {
      [left, right].all(side => xs[..i + 1].any(x => 20 * (x - side).abs() <= size))
        and [bottom, top].all(side => ys[..i + 1].any(y => 20 * (y - side).abs() <= size))
    })
    .find(true)

  for follower in round + 1..points.size {
    if not is_far[follower] or points[follower].dot(heading) <= 0 { continue }

    // Any pass that this point follows lies between it and the far point before it.
    first = max(round, is_far[..follower].find_last_where(far => far) else 0) + 1
    var best = exact_closest(points, first)
    for stroke in first..=follower {
      place = exact_closest(points, stroke)
      if place.is_closer_than(best) { best = place }
    }

    if 400 * best.scaled.dot(best.scaled) <= (size * best.divisor).pow(2) { return best }
  }

  none
}

// It favors the start, the sides and 5% from them, so that ties and right angles are common.
fn any_grid_doodle(edit rng: random.Rng) -> List<Cell> {
  stops = [-50, -45, -44, -20, -5, -2, 0, 2, 5, 20, 44, 45, 50]
  var points: List<Cell> = [Cell { x: 0, y: 0 }]
  for _ in 0..rng.between(2, 40) {
    points.push(match rng.below(8) {
      0 => points[rng.below(points.size)]
      1..=3 => Cell { x: rng.between(-5, 5), y: rng.between(-5, 5) }
      else => Cell { x: stops[rng.below(stops.size)], y: stops[rng.below(stops.size)] }
    })
  }

  points
}

test "a doodle ends where the exact model says, in any units and wherever it's drawn" (seed: u32) {
  var rng = random.new(seed)
  for _ in 0..100 {
    cells = any_grid_doodle(edit rng)
    unit = [1.0, 0.1, 0.003, 7e300, 1e-300][rng.below(5)]
    start = vec2(F64(rng.between(-999, 999)), F64(rng.between(-999, 999)))
    drawn = cells.map(cell => (start + vec2(F64(cell.x), F64(cell.y))) * unit)
    var left = copy drawn
    ran_on = trim(edit left)
    end = model_end(cells) else {
      expect not ran_on and left == drawn
      continue
    }

    // Where the pen rested at its end, that point may be there more than once.
    wanted = start + vec2(F64(end.scaled.x), F64(end.scaled.y)) / F64(end.divisor)
    expect ran_on and left[..end.stroke] == drawn[..end.stroke]
    expect left[min(end.stroke, left.size - 1)..].all(
      last => (last / unit - wanted).length() < 1e-9
    )
  }
}
