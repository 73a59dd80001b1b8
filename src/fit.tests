import math { tau }
import random
import vectors { Vec2 }
import ./samples { any_candidate, any_doodle, walker }

// The model works in F64, and by angles where the code intersects circles.
data ModelPose { pin: Vec2<F64>, knee: Vec2<F64>, foot: Vec2<F64> }

fn toward(angle: F64) -> Vec2<F64> { vec2(angle.cos(), angle.sin()) }

fn model_pose(linkage: Linkage, step: Int) -> ModelPose {
  (coupler, rocker) = (F64(linkage.coupler) / 10.0, F64(linkage.rocker) / 10.0)
  pin = toward(tau * F64(step) / 64.0) * (F64(linkage.crank) / 10.0)
  reach = vec2(F64(linkage.frame) / 10.0, 0.0) - pin
  cosine =
    (coupler.powi(2) + reach.length_squared() - rocker.powi(2)) / (2.0 * coupler * reach.length())
  bend = if linkage.knee_side is :left { cosine.acos() } else { -cosine.acos() }
  heading = toward(reach.y.atan2(reach.x) + bend)
  offset = vec2(F64(linkage.foot_along), F64(linkage.foot_across)) / 10.0
  ModelPose { pin, knee: pin + heading * coupler, foot: pin + offset.rotate(heading) }
}

fn model_place(placement: Placement, point: Vec2<F64>) -> Vec2<F64> {
  (point - placement.center.to_f64()).rotate(placement.tilt.to_f64())
}

fn model_miss(candidate: Candidate, stride: Stride, placement: Placement) -> F64 {
  feet = List.filled_by(65, i => model_place(placement, model_pose(candidate.linkage, i).foot))
  lengths = List.filled_by(64, i => (feet[i + 1] - feet[i]).length())
  squares = List.filled_by(64, i => {
    share = (lengths[..i].sum() + lengths[i] / 2.0) / lengths.sum()
    marks = (share * 2048.0).to_int() else panic("a share is finite")
    mark = candidate.start + if candidate.turn is :clockwise { 2048 - marks } else { marks }
    ((feet[i] + feet[i + 1]) / 2.0 - stride.marks[mark % 2048].to_f64()).length_squared()
      * lengths[i]
  })

  (squares.sum() / lengths.sum()).sqrt()
}

test "the miss agrees with a model, and no other tilt does better" (seed: u32) {
  var rng = random.new(seed)
  target = stride.from_doodle(any_doodle(edit rng), 60)
  candidate = any_candidate(edit rng)
  Fit { miss, placement, .. } = measure(candidate, target)
  expect F64(miss).is_near(model_miss(candidate, target, placement), 0.01)

  for angle in [-0.05, 0.05, 1.5, 3.0, 4.5] {
    other = Placement { ..placement, tilt: placement.tilt.rotate(toward(angle).to_f32()) }
    expect model_miss(candidate, target, other) > F64(miss) - 0.01
  }
}

test "a linkage scores infinity just when it would drag on the ground" (seed: u32) {
  var rng = random.new(seed)
  target = stride.from_doodle(any_doodle(edit rng), 60)
  candidate = any_candidate(edit rng)
  placement = measure(candidate, target).placement

  var lowest_foot = F64.infinity()
  var lowest_joint = model_place(placement, vec2(F64(candidate.linkage.frame) / 10.0, 0.0)).y
  for step in 0..64 {
    ModelPose { pin, knee, foot } = model_pose(candidate.linkage, step)
    lowest_foot = min(lowest_foot, model_place(placement, foot).y)
    for joint in [pin, knee] {
      lowest_joint = min(lowest_joint, model_place(placement, joint).y)
    }
  }

  // The pin dips up to 0.2 mm lower between the model's angles.
  if score(candidate, target).is_finite() {
    expect lowest_joint - lowest_foot > 14.99
  } else {
    expect lowest_joint - lowest_foot < 15.2
  }
}

test "a linkage fits its own foot path, but not when it's turned the other way" {
  feet = List.filled_by(64, step => model_pose(walker, step).foot)
  var low = feet[0], high = feet[0]
  for foot in feet { (low, high) = (low.min(foot), high.max(foot)) }
  size = (high - low).max_abs_component().round().to_int(20, 150) else panic("it's toy-sized")
  target = stride.from_doodle(feet.map(foot => "{foot.x} {foot.y}").join("\n"), size)

  expect score(Candidate { linkage: walker, turn: :counterclockwise, start: 0 }, target) < 0.25
  expect measure(Candidate { linkage: walker, turn: :clockwise, start: 0 }, target).miss > 5.0
}
