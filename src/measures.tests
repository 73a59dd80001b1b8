import random
import ./built { Toy }
import ./linkage { Dimensions }
import ./samples { any_linkage }

fn tilt_of(degrees: F64) -> Point { crank_direction(degrees / 360.0) }

fn is_barely_over(measured: F64, exact: F64) -> Bool { exact <= measured <= exact + 0.02 }

const example: Linkage = Dimensions {
  frame: 1600,
  crank: 240,
  coupler: 1019,
  rocker: 954,
  foot_along: 1083,
  foot_across: -1100,
  knee_side: :right,
}

test "the example's toy needs 189 by 220 mm, and bobs by 3.1 mm on three legs" {
  measures = Measures(example, tilt_of(40.9), 3, 14)
  expect (measures.printed_width(), measures.printed_height()) == (189, 220)
  expect measures.stance?.printed_bob() == 31
}

test "wider or narrower wood changes its sweep by as much, and not its bob" {
  (wood, width, height) = each((10, 185, 216), (19, 194, 225), (20, 195, 226))
  measures = Measures(example, tilt_of(40.9), 3, wood)
  expect (measures.printed_width(), measures.printed_height()) == (width, height)
  expect measures.stance?.printed_bob() == 31
}

test "the sweep and the bob are rounded up" {
  measures = Measures { width: 150.0, height: 150.00002 }
  expect (measures.printed_width(), measures.printed_height()) == (150, 151)
  expect Stance { bob: 2.0, capped_clearance: 5.0 }.printed_bob() == 20
  expect Stance { bob: 2.0000003, capped_clearance: 5.0 }.printed_bob() == 21
}

test "the measures are the toy's at its printed tilt, or up to 0.02 mm more" (
  seed: u32,
  wood: Wood,
) {
  var rng = random.new(seed)
  toy = Toy {
    rods: any_linkage(edit rng),
    tilt_degrees: F64(rng.between(-1800, 1800)) / 10.0,
    wood,
  }

  legs: Legs = rng.between(2, 6)
  measures = Measures(toy.rods, tilt_of(toy.tilt_degrees + 0.098 * (rng.float() - 0.5)), legs, wood)
  expect is_barely_over(measures.width, toy.width())
  expect is_barely_over(measures.height, toy.height())
  expect measures.stance?.bob is some(bob) and is_barely_over(bob, toy.bob(legs))
}

test "so they are when two joints reach almost as far, at almost the same angle" {
  rods: Linkage = Dimensions {
    frame: 952,
    crank: 458,
    coupler: 606,
    rocker: 894,
    foot_along: -922,
    foot_across: -716,
    knee_side: :right,
  }

  (toy, measures) = (Toy { rods, tilt_degrees: -160.3 }, Measures(rods, tilt_of(-160.3), none, 14))
  expect is_barely_over(measures.width, toy.width())
  expect is_barely_over(measures.height, toy.height())
}

test "a third foot that's only lowest between two angles still holds the body up" {
  // In the first step, two feet cross at a height of 2, and the third stays at 1.
  var heights = List.filled(fewest_angles + lanes, F32(0))
  for (step, height) in [(1, 4.0), (80, 4.0), (160, 1.0), (161, 1.0), (241, 4.0)] {
    heights[step] = F32(height)
  }

  expect F64(ground_below_axle(heights, 80, 3).length()).is_near(1.0, 1e-6)
}

fn has_true_clearance(toy: Toy, legs: Legs) -> Bool {
  exact = toy.standing_clearance(legs)
  Measures(toy.rods, tilt_of(toy.tilt_degrees), legs, 14).stance?.capped_clearance is some(measured)
    and min(exact - 0.024, 5.0) <= F64(measured) <= min(exact, 5.0)
}

test "the clearance is the toy's, or up to 0.024 mm less, as far as 5 mm" (seed: u32, legs: Legs) {
  var rng = random.new(seed)
  toy = Toy { rods: any_linkage(edit rng), tilt_degrees: F64(rng.between(-1800, 1800)) / 10.0 }
  expect has_true_clearance(toy, legs)
}

// The tilts close in on a clearance of 5 mm, from one that has more and one that has less.
test "so it is for a toy that only just stands on its feet, or only just doesn't" (
  seed: u32,
  legs: Legs,
) {
  var rng = random.new(seed)
  rods = any_linkage(edit rng)
  var clear = -1800, low = 1800
  for tenths in -1800..1800 by 300 {
    if is_measured_clear(rods, tenths, legs) { clear = tenths } else { low = tenths }
  }

  while (clear - low).abs() > 1 {
    middle = (clear + low) / 2
    if is_measured_clear(rods, middle, legs) { clear = middle } else { low = middle }
  }

  for tenths in [clear, low] {
    expect has_true_clearance(Toy { rods, tilt_degrees: F64(tenths) / 10.0 }, legs)
  }
}

fn is_measured_clear(rods: Linkage, tilt_tenths: Int, legs: Legs) -> Bool {
  Measures(rods, tilt_of(F64(tilt_tenths) / 10.0), legs, 14).stance?.capped_clearance == 5.0
}

test "the knee and the foot keep within the limit on their acceleration" (seed: u32) {
  var rng = random.new(seed)
  toy = Toy { rods: any_linkage(edit rng), tilt_degrees: 0.0 }
  step = tau / 360.0
  poses = List.filled_by(362, i => toy.joints(F64(i) * step))
  for i in 0..360 {
    for joint in [3, 4] {
      bend = poses[i][joint] - poses[i + 1][joint] * 2.0 + poses[i + 2][joint]
      expect bend.length() <= most_acceleration(toy.rods) * step * step
    }
  }
}
