// The score as a formula, down to the order of its roundings. It's only for proofs. fit.stet and
// scoring.stet are each proved to give its bits, and so each other's.
//
// A function that takes `steps` is about that many of the crank's angles, counting from the first.
import vectors { vec2 }
import ./fit { Candidate, drag_margin }
import ./linkage { Linkage }
import ./motion { Pose, angle_count, crank_directions, millimeters }
import ./stride { Point, Stride, mark_count }

pub spec fn pose(linkage: Linkage, step: Int) -> Pose {
  opaque

  motion.pose(linkage, crank_directions[if 0 <= step < angle_count { step } else { 0 }])
}

pub spec fn middle(linkage: Linkage, step: Int) -> Point {
  (pose(linkage, step).foot + pose(linkage, step + 1).foot) * 0.5
}

pub spec fn length(linkage: Linkage, step: Int) -> F32 {
  (pose(linkage, step + 1).foot - pose(linkage, step).foot).length()
}

pub spec fn walked(linkage: Linkage, steps: Int) -> F32 {
  if steps <= 0 { 0.0 } else { walked(linkage, steps - 1) + length(linkage, steps - 1) }
}

pub spec fn moment(linkage: Linkage, steps: Int) -> Point {
  if steps <= 0 { return vec2(0.0, 0.0) }
  moment(linkage, steps - 1) + middle(linkage, steps - 1) * length(linkage, steps - 1)
}

pub spec fn perimeter(linkage: Linkage) -> F32 {
  opaque

  walked(linkage, angle_count)
}

pub spec fn center(linkage: Linkage) -> Point {
  opaque

  moment(linkage, angle_count) / perimeter(linkage)
}

pub spec fn mark(candidate: Candidate, step: Int) -> Int {
  opaque

  claim 0 <= result < mark_count

  distance = walked(candidate.linkage, step) + length(candidate.linkage, step) * 0.5
  ahead =
    (distance * (F32(mark_count) / perimeter(candidate.linkage))).to_int_clamped(0, mark_count)
  (if candidate.turn is :clockwise {
    candidate.start - ahead
  } else {
    candidate.start + ahead
  }).floor_mod(mark_count)
}

// The best tilt, before it's scaled to a length of 1.
pub spec fn pull(candidate: Candidate, stride: Stride, steps: Int) -> Point {
  if steps <= 0 { return vec2(0.0, 0.0) }
  arm = middle(candidate.linkage, steps - 1) - center(candidate.linkage)
  target = stride.marks[mark(candidate, steps - 1)]
  pull(candidate, stride, steps - 1)
    + vec2(arm.dot(target), arm.cross(target)) * length(candidate.linkage, steps - 1)
}

pub spec fn tilt(candidate: Candidate, stride: Stride) -> Point {
  opaque

  pull(candidate, stride, angle_count) / pull(candidate, stride, angle_count).length()
}

pub spec fn placed(candidate: Candidate, stride: Stride, point: Point) -> Point {
  (point - center(candidate.linkage)).rotate(tilt(candidate, stride))
}

pub spec fn squares(candidate: Candidate, stride: Stride, steps: Int) -> F32 {
  if steps <= 0 { return 0.0 }
  gap = placed(candidate, stride, middle(candidate.linkage, steps - 1))
    - stride.marks[mark(candidate, steps - 1)]
  squares(candidate, stride, steps - 1)
    + gap.length_squared() * length(candidate.linkage, steps - 1)
}

pub spec fn miss(candidate: Candidate, stride: Stride) -> F32 {
  opaque

  (squares(candidate, stride, angle_count) / perimeter(candidate.linkage)).sqrt()
}

pub spec fn lowest_foot(candidate: Candidate, stride: Stride, steps: Int) -> F32 {
  if steps <= 0 { return F32.infinity() }
  min(
    lowest_foot(candidate, stride, steps - 1),
    placed(candidate, stride, pose(candidate.linkage, steps - 1).foot).y,
  )
}

pub spec fn lowest_knee(candidate: Candidate, stride: Stride, steps: Int) -> F32 {
  if steps <= 0 { return F32.infinity() }
  min(
    lowest_knee(candidate, stride, steps - 1),
    placed(candidate, stride, pose(candidate.linkage, steps - 1).knee).y,
  )
}

pub spec fn avoids_dragging(candidate: Candidate, stride: Stride) -> Bool {
  opaque

  allowed = lowest_foot(candidate, stride, angle_count) + drag_margin
  axle = placed(candidate, stride, vec2(0.0, 0.0))
  pivot = placed(candidate, stride, vec2(millimeters(candidate.linkage.frame), 0.0))
  lowest_knee(candidate, stride, angle_count) >= allowed
    and axle.y - millimeters(candidate.linkage.crank) >= allowed
    and pivot.y >= allowed
}

pub spec fn score(candidate: Candidate, stride: Stride) -> F32 {
  opaque

  claim result >= 0.0

  if avoids_dragging(candidate, stride) and not miss(candidate, stride).is_nan() {
    miss(candidate, stride)
  } else {
    F32.infinity()
  }
}
