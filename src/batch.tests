import random
import sim
import tasks
import ./linkage { Across, Along, Linkage, Rod }
import ./samples { any_candidates, any_linkage, batch_of }

test "candidates come out of a batch as they went in" (seed: u32) {
  var rng = random.new(seed)
  candidates = any_candidates(edit rng, rng.between(1, capacity))
  batch = batch_of(candidates)
  expect List.filled_by(batch.size, lane => batch.candidate(lane)) == candidates
}

fn as_linkage(lengths: [Int; 6]) -> Linkage? {
  Linkage.of(Dimensions {
    frame: try Rod.of(lengths[0]),
    crank: try Rod.of(lengths[1]),
    coupler: try Rod.of(lengths[2]),
    rocker: try Rod.of(lengths[3]),
    foot_along: try Along.of(lengths[4]),
    foot_across: try Across.of(lengths[5]),
    knee_side: :left,
  })
}

fn expect_same_verdict(lengths: [Int; 6]) {
  [frame, crank, coupler, rocker, along, across] = lengths
  expect is_linkage(i32(frame), i32(crank), i32(coupler), i32(rocker), i32(along), i32(across))
    == (as_linkage(lengths) is not none)
}

// Sweeping each length through all that a step can make it crosses every edge of the family.
test "a lane accepts just the lengths that make a Linkage" (seed: u32) {
  var rng = random.new(seed)
  Dimensions { frame, crank, coupler, rocker, foot_along, foot_across, .. } = any_linkage(edit rng)
  for swept in 0..6 {
    var lengths = [frame, crank, coupler, rocker, foot_along, foot_across]
    for length in -5 * longest_rod..=5 * longest_rod {
      lengths[swept] = length
      expect_same_verdict(lengths)
    }
  }
}

test "the foot may be just a rod's length from the pin or the knee" {
  expect_same_verdict([600, 200, 500, 500, each(-60, 60, 440, 560), each(-80, -79, 79, 80)])
}

test "a knee that's too straight or too folded by less than a float's rounding is refused" {
  expect not is_linkage(1600, 866, 1318, 1241, 0, 300)
  expect is_linkage(1599, 866, 1318, 1241, 0, 300)
  expect not is_linkage(1031, 200, 1590, 1222, 0, 300)
  expect is_linkage(1032, 200, 1590, 1222, 0, 300)
}

// The pin would run over the pivot.
test "a lane that isn't a linkage can't be taken out" {
  sim.allow_panics(1)
  var jammed = batch_of([Candidate { linkage: samples.walker, turn: :clockwise, start: 0 }])
  jammed.rows[1][0] = jammed.rows[0][0]
  expect tasks.isolated(() => jammed.candidate(0)) fails tasks.StopReport { .. }
}
