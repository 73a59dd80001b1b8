import random
import ./linkage { Across, Along, Rod }
import ./samples { any_linkage }

fn as_linkage(lengths: [Int; 6]) -> Linkage? {
  Linkage.of(Dimensions {
    frame: try Rod.of(lengths[0]),
    crank: try Rod.of(lengths[1]),
    coupler: try Rod.of(lengths[2]),
    rocker: try Rod.of(lengths[3]),
    foot_along: try Along.of(lengths[4]),
    foot_across: try Across.of(lengths[5]),
    knee_side: :left,
  })
}

fn is_accepted(lengths: [Int; 6]) -> Bool {
  var rows = [[i32(0); 1]; length_count]
  for row, length in lengths { rows[row][0] = i32(length) }
  is_linkage(lengths_at(rows, 0))
}

fn expect_same_verdict(lengths: [Int; 6]) {
  expect is_accepted(lengths) == (as_linkage(lengths) is not none)
}

// Sweeping each length through all that a step can make it crosses every edge of the family.
test "a lane accepts just the lengths that make a Linkage" (seed: u32) {
  var rng = random.new(seed)
  Dimensions { frame, crank, coupler, rocker, foot_along, foot_across, .. } = any_linkage(edit rng)
  for swept in 0..6 {
    var lengths = [frame, crank, coupler, rocker, foot_along, foot_across]
    for length in -5 * longest_rod..=5 * longest_rod {
      lengths[swept] = length
      expect_same_verdict(lengths)
    }
  }
}

test "the foot may be just a rod's length from the pin or the knee" {
  expect_same_verdict([600, 200, 500, 500, each(-60, 60, 440, 560), each(-80, -79, 79, 80)])
}

test "a knee that's too straight or too folded by less than a float's rounding is refused" {
  expect not is_accepted([1600, 866, 1318, 1241, 0, 300])
  expect is_accepted([1599, 866, 1318, 1241, 0, 300])
  expect not is_accepted([1031, 200, 1590, 1222, 0, 300])
  expect is_accepted([1032, 200, 1590, 1222, 0, 300])
}
