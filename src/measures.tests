import random
import ./built { Toy }
import ./linkage { Dimensions }
import ./samples { any_linkage }

fn tilt_of(degrees: F64) -> Point { crank_direction(degrees / 360.0) }

fn is_barely_over(measured: F64, exact: F64) -> Bool { exact <= measured <= exact + 0.02 }

const example: Linkage = Dimensions {
  frame: 1600,
  crank: 240,
  coupler: 1019,
  rocker: 954,
  foot_along: 1083,
  foot_across: -1100,
  knee_side: :right,
}

test "the example's toy needs 189 by 220 mm" {
  measures = Measures(example, tilt_of(40.9))
  expect (measures.printed_width(), measures.printed_height()) == (189, 220)
}

test "the sweep is rounded up" {
  measures = Measures { width: 150.0, height: 150.00002 }
  expect (measures.printed_width(), measures.printed_height()) == (150, 151)
}

test "the sweep is that of the toy at its printed tilt, or up to 0.02 mm more" (seed: u32) {
  var rng = random.new(seed)
  toy = Toy { rods: any_linkage(edit rng), tilt_degrees: F64(rng.between(-1800, 1800)) / 10.0 }
  measures = Measures(toy.rods, tilt_of(toy.tilt_degrees + 0.098 * (rng.float() - 0.5)))
  expect is_barely_over(measures.width, toy.width())
  expect is_barely_over(measures.height, toy.height())
}

test "the knee and the foot keep within the limit on their acceleration" (seed: u32) {
  var rng = random.new(seed)
  toy = Toy { rods: any_linkage(edit rng), tilt_degrees: 0.0 }
  step = tau / 360.0
  poses = List.filled_by(362, i => toy.joints(F64(i) * step))
  for i in 0..360 {
    for joint in [3, 4] {
      bend = poses[i][joint] - poses[i + 1][joint] * 2.0 + poses[i + 2][joint]
      expect bend.length() <= most_acceleration(toy.rods) * step * step
    }
  }
}
