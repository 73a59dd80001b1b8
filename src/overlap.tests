import vectors { vec2 }

// Points are written as "0 0, 1 0". Returns what's left of them, or "whole".
fn left_of(doodle: Str) -> Text {
  var points = doodle.split(',').map(point => {
    numbers = point.words().filter_map(word => word.to_float())
    vec2(numbers[0], numbers[1])
  })

  if not trim(edit points) { return "whole" }
  points.map(point => "{point.x} {point.y}").join(", ")
}

// It sets off to the right and is 100 wide, so "near" is within 5.
const lap = "0 0, 50 0, 50 40, -50 40, -50 -10"

fn left_after_lap(rest: Str) -> Text { left_of("{lap}, {rest}").trim_prefix("{lap}, ") }

test "a doodle ends where it's closest to its start, at a point or between two" {
  expect left_after_lap("0 0, 50 0") == "0 0"
  expect left_after_lap("-4 2, 0 1, 4 2, 20 2") == "-4 2, 0 1"
  expect left_after_lap("-20 2, 20 2") == "-20 2, 0 2"
  expect left_after_lap("-10 -8, 10 12") == "-10 -8, -1 1"
  expect left_after_lap("0 0, 0 0, 50 0") == "0 0, 0 0"
}

test "the earliest of two places that are as close is the end" {
  expect left_after_lap("-9 2, 2 2, 2 -2, 20 -2") == "-9 2, 0 2"
  expect left_after_lap("-9 2, 1 2, 1 -2, 20 -2") == "-9 2, 1 2, 1 0"
}

test "exactly 5% from the start is near, in any direction" {
  expect left_after_lap("-20 5, 20 5") == "-20 5, 0 5"
  expect left_after_lap("-11 -2, 5 10") == "-11 -2, -3 4"
  expect left_after_lap("-20 5.000001, 20 5.000001") == "whole"
  expect left_after_lap("-14 -6, 6 14") == "whole"
  expect left_of("0.5 0.5, 1 0.5, 0.5 1, 0 0.55, 0.9 0.55").ends_with("0 0.55, 0.5 0.55")
}

test "a doodle that ends during a pass hasn't run on" {
  expect left_after_lap("0 0, 5 0") == "whole"
  expect left_after_lap("0 0, 5.000001 0") == "0 0"
  expect left_of(lap) == "whole"
}

test "a pass runs on only at less than a right angle from the way that the pen set off" {
  expect left_after_lap("0 0, 1 20") == "0 0"
  expect left_after_lap("0 0, 0 20") == "whole"
  expect left_after_lap("0 0, 4 0, -1 20, 30 20") == "whole"
  expect left_of("0 0, -5 0, 100 0, 50 40, 0 0, 20 0") == "0 0, -5 0, 100 0, 50 40, 0 0"
}

test "the first pass that runs on is the one that counts, even if another is closer" {
  expect left_after_lap("0 0, -20 3, 20 3") == "0 0, -20 3, 0 3"
  expect left_after_lap("-20 3, 20 3, {lap}, {lap}") == "-20 3, 0 3"
}

test "a pass counts only once the pen has been near all four sides" {
  far = each("60 0", "-60 30", "0 46", "20 -16")
  expect left_after_lap("0 0, 20 0, {far}") == "whole"
  expect left_after_lap("0 0, 20 0, 0 45") == "0 0"

  // It crosses its start just before it reaches the bottom.
  expect left_of("0 0, 100 0, 0 40, 0 -3, 20 -8") == "0 0, 100 0, 0 40, 0 -3"
}

test "a doodle may be flat, huge or tiny" {
  expect left_of("0 0, 9 0, 0 0, 9 0") == "0 0, 9 0, 0 0"
  expect left_of("2 3, 2 3, 2 3") == "whole"

  n = each(1.7e308, 1e-300, 1e-320)
  expect left_of("0 0, {n} 0, 0 {n}, {-n} 0, {n} 0") == "0 0, {n} 0, 0 {n}, {-n} 0, 0 0"
}
