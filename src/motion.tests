import random
import ./linkage { Dimensions }
import ./samples { any_linkage, walker }

fn is_apart(a: Point, b: Point, tenths: F64) -> Bool {
  F64((a - b).length()).is_near(tenths / 10.0, 0.005)
}

test "a pose that's worked out by hand" {
  // The pin is at (15, 0), and makes a 3-4-5 triangle with the knee and the pivot.
  linkage: Linkage = Dimensions { ..walker, rocker: 300, crank: 150, frame: 550 }
  joints = pose(linkage, crank_directions[0])
  expect (joints.knee - Point { x: 55.0, y: 30.0 }).length() < 0.001
  expect (joints.foot - Point { x: 15.0 - 40.0 + 36.0, y: -30.0 - 48.0 }).length() < 0.001
}

test "between the sampled angles too, rods keep their lengths and the knee its side" (seed: u32) {
  var rng = random.new(seed)
  linkage = any_linkage(edit rng)
  for step in 0..500 {
    Pose { axle, pivot, pin, knee, foot } = pose(linkage, crank_direction(F64(step) / 500.0))
    expect is_apart(axle, pivot, F64(linkage.frame))
    expect is_apart(axle, pin, F64(linkage.crank))
    expect is_apart(pin, knee, F64(linkage.coupler))
    expect is_apart(pivot, knee, F64(linkage.rocker))
    expect is_apart(pin, foot, F64(linkage.foot_along).hypot(F64(linkage.foot_across)))
    expect is_apart(
      knee,
      foot,
      F64(linkage.foot_along - linkage.coupler).hypot(F64(linkage.foot_across)),
    )
    expect ((pivot - pin).cross(knee - pin) > 0.0) == (linkage.knee_side is :left)
  }
}

test "the pin's dowel never hits the rocker, nor the crank the pivot's dowel" (seed: u32) {
  var rng = random.new(seed)
  linkage = any_linkage(edit rng)
  for direction in crank_directions {
    Pose { pivot, pin, knee, .. } = pose(linkage, direction)
    expect (knee - pivot).cross(pin - pivot).abs() / (knee - pivot).length() > 9.0
  }

  expect linkage.frame - linkage.crank > 90
}

// The proofs take a direction's length from its type, and know nothing of where it points.
test "the crank's directions go once round, counterclockwise and evenly" {
  for step, direction in crank_directions {
    angle = tau * F64(step) / F64(angle_count)
    expect (direction.to_f64() - vec2(angle.cos(), angle.sin())).length() < 1e-7
  }
}
