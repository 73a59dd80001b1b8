// What each stage of the scoring leaves in the lanes, in terms of fit_model.stet.
part of scoring

spec fn Points.at(self, k: Lane16) -> Point { Point { x: @x[k], y: @y[k] } }

spec fn is_group(group: [Candidate], candidates: Batch, first: Int) -> Bool {
  0 <= first < candidates.size
    and group.size == min(lanes, candidates.size - first)
    and every k in 0..group.size { group[k] == candidates.candidate(first + k) }
}

spec fn group_at(candidates: Batch, first: Int) -> [Candidate] {
  opaque

  require 0 <= first < candidates.size
  claim is_group(result, candidates, first)

  range_list(first, min(first + lanes, candidates.size)).map(lane => candidates.candidate(lane))
}

spec fn Rods.holds(self, k: Lane16, linkage: Linkage) -> Bool {
  (near, far) = (millimeters(linkage.coupler), millimeters(linkage.rocker))
  identical(@frame[k], millimeters(linkage.frame))
    and identical(@crank[k], millimeters(linkage.crank))
    and identical(@rocker[k], far)
    and identical(@coupler_squared[k], near * near)
    and identical(@half_excess[k], 0.5 * (near * near - far * far))
    and identical(@foot_along[k], millimeters(linkage.foot_along) / near)
    and identical(@foot_across[k], millimeters(linkage.foot_across) / near)
}

spec fn has_rods(rods: Rods, group: [Candidate]) -> Bool {
  group.size <= lanes and every k in 0..group.size { rods.holds(k, group[k].linkage) }
}

spec fn inverse_at(rods: Rods, k: Lane16, direction: Point) -> F32 {
  (x, y) = (rods.frame[k] - direction.x * rods.crank[k], direction.y * rods.crank[k])
  1.0 / (x * x + y * y)
}

spec fn along_at(rods: Rods, k: Lane16, inverse: F32) -> F32 { 0.5 + rods.half_excess[k] * inverse }

spec fn across_at(rods: Rods, k: Lane16, inverse: F32) -> F32 {
  (
    rods.coupler_squared[k] * inverse - along_at(rods, k, inverse) * along_at(rods, k, inverse)
  ).sqrt()
}

spec fn Crossings.holds(self, k: Lane16, rods: Rods, direction: Point) -> Bool {
  identical(@along[k], along_at(rods, k, inverse_at(rods, k, direction)))
    and identical(@across[k], across_at(rods, k, inverse_at(rods, k, direction)))
}

spec fn Legs.holds(
  self,
  k: Lane16,
  rods: Rods,
  direction: Point,
  crossings: Crossings,
  side: Side,
) -> Bool {
  pin = direction * rods.crank[k]
  (reach, along) = (rods.frame[k] - pin.x, crossings.along[k])
  across = if side is :left { crossings.across[k] } else { -crossings.across[k] }
  identical(@pin.at(k), pin)
    and identical(@step.x[k], reach * along + pin.y * across)
    and identical(@step.y[k], reach * across - pin.y * along)
}

spec fn Legs.mirrors(
  self,
  k: Lane16,
  rods: Rods,
  direction: Point,
  crossings: Crossings,
  side: Side,
) -> Bool {
  @holds(k, rods, Point { x: direction.x, y: -direction.y }, crossings, side)
}

spec fn Legs.knee(self, k: Lane16) -> Point { @pin.at(k) + @step.at(k) }

spec fn Legs.foot(self, k: Lane16, rods: Rods) -> Point {
  @pin.at(k) + @step.at(k) * rods.foot_along[k] + @step.at(k).perpendicular() * rods.foot_across[k]
}

spec fn Legs.has_pose(self, rods: Rods, group: [Candidate], step: Int) -> Bool {
  group.size <= lanes and every k in 0..group.size {
    identical(@knee(k), model.pose(group[k].linkage, step).knee)
      and identical(@foot(k, rods), model.pose(group[k].linkage, step).foot)
  }
}

proof fn lane_is_pose(
  rods: Rods,
  crossings: Crossings,
  legs: Legs,
  k: Lane16,
  linkage: Linkage,
  step: Int,
) {
  require 0 <= step < angle_count,
    rods.holds(k, linkage),
    crossings.holds(k, rods, crank_directions[step])
  require legs.holds(k, rods, crank_directions[step], crossings, linkage.knee_side)

  claim identical(legs.knee(k), model.pose(linkage, step).knee)
  claim identical(legs.foot(k, rods), model.pose(linkage, step).foot)

  spec pin = crank_directions[step] * rods.crank[k]
  spec across = if linkage.knee_side is :left { crossings.across[k] } else { -crossings.across[k] }
  negations_move_freely(rods.frame[k] - pin.x, pin.y, crossings.along[k], across)
  prove identical(model.pose(linkage, step), motion.pose(linkage, crank_directions[step]))

  unfold motion.pose
}

proof fn negations_move_freely(x: F32, y: F32, along: F32, across: F32) {
  spec reach = Point { x, y: -y }
  claim identical(reach.length_squared(), x * x + y * y)
  claim identical((reach * along + reach.perpendicular() * across).x, x * along + y * across)
  claim identical((reach * along + reach.perpendicular() * across).y, x * across - y * along)
}

proof fn mirror_has_same_reach(rods: Rods, k: Lane16, direction: Point, mirror: Point) {
  require identical(mirror.x, direction.x), identical(mirror.y, -direction.y)

  claim identical(inverse_at(rods, k, mirror), inverse_at(rods, k, direction))

  square_ignores_sign(direction.y, rods.crank[k])
}

proof fn square_ignores_sign(y: F32, crank: F32) {
  claim identical((-y * crank) * (-y * crank), (y * crank) * (y * crank))
}

// An angle's crossing is its mirror image's too.
proof fn joints_are_poses(
  rods: Rods,
  side: Side,
  crossings: Crossings,
  legs: Legs,
  mirrored: Legs,
  group: [Candidate],
  step: Int,
) {
  require 0 <= step <= angle_count / 2, has_rods(rods, group)
  require every candidate in group { candidate.linkage.knee_side == side }
  require every k in 0..lanes { crossings.holds(k, rods, crank_directions[step]) }
  require every k in 0..lanes { legs.holds(k, rods, crank_directions[step], crossings, side) }
  require every k in 0..lanes {
    mirrored.mirrors(k, rods, crank_directions[step], crossings, side)
  }

  claim legs.has_pose(rods, group, step)
  claim if 0 < step < angle_count / 2 { mirrored.has_pose(rods, group, angle_count - step) }

  prove every k in 0..group.size {
    identical(legs.knee(k), model.pose(group[k].linkage, step).knee)
      and identical(legs.foot(k, rods), model.pose(group[k].linkage, step).foot)
  } by {
    lane_is_pose(rods, crossings, legs, k, group[k].linkage, step)
  }

  if 0 < step < angle_count / 2 {
    spec other = angle_count - step
    prove every k in 0..group.size {
      identical(mirrored.knee(k), model.pose(group[k].linkage, other).knee)
        and identical(mirrored.foot(k, rods), model.pose(group[k].linkage, other).foot)
    } by {
      mirror_has_same_reach(rods, k, crank_directions[step], crank_directions[other])
      lane_is_pose(rods, crossings, mirrored, k, group[k].linkage, other)
    }
  }
}

spec fn are_knees(knees: Points, group: [Candidate], step: Int) -> Bool {
  group.size <= lanes and every k in 0..group.size {
    identical(knees.at(k), model.pose(group[k].linkage, step).knee)
  }
}

spec fn are_feet(feet: Points, group: [Candidate], step: Int) -> Bool {
  group.size <= lanes and every k in 0..group.size {
    identical(feet.at(k), model.pose(group[k].linkage, step).foot)
  }
}

spec fn Sample.has_pose(self, group: [Candidate], step: Int) -> Bool {
  are_knees(@knee, group, step) and are_feet(@foot, group, step)
}

spec fn has_joints(samples: [Sample], group: [Candidate]) -> Bool {
  group.size <= lanes
    and samples.size == sample_count
    and (every i in 0..angle_count { are_knees(samples[i].knee, group, i) })
    and every i in 0..angle_count + 1 { are_feet(samples[i].foot, group, i) }
}

spec fn are_lengths(length: Row, group: [Candidate], step: Int) -> Bool {
  group.size <= lanes
    and every k in 0..group.size { identical(length[k], model.length(group[k].linkage, step)) }
}

spec fn has_lengths(samples: [Sample], group: [Candidate], count: Int) -> Bool {
  count <= samples.size and every i in 0..count { are_lengths(samples[i].length, group, i) }
}

spec fn has_perimeters(perimeter: Row, group: [Candidate]) -> Bool {
  group.size <= lanes
    and every k in 0..group.size { identical(perimeter[k], model.perimeter(group[k].linkage)) }
}

spec fn has_centers(center: Points, group: [Candidate]) -> Bool {
  group.size <= lanes
    and every k in 0..group.size { identical(center.at(k), model.center(group[k].linkage)) }
}

spec fn Walk.is_at(self, group: [Candidate], step: Int) -> Bool {
  group.size <= lanes and every k in 0..group.size {
    @turn == group[k].turn
      and @start[k] == group[k].start
      and identical(@marks_per_millimeter[k], F32(mark_count) / model.perimeter(group[k].linkage))
      and identical(@walked[k], model.walked(group[k].linkage, step))
  }
}

spec fn are_marks(marks: [Mark; lanes], group: [Candidate], step: Int) -> Bool {
  group.size <= lanes and every k in 0..group.size { marks[k] == model.mark(group[k], step) }
}

spec fn has_marks(samples: [Sample], group: [Candidate], count: Int) -> Bool {
  count <= samples.size and every i in 0..count { are_marks(samples[i].marks, group, i) }
}

spec fn are_targets(
  targets: [Point; lanes],
  group: [Candidate],
  stride: Stride,
  step: Int,
) -> Bool {
  group.size <= lanes and every k in 0..group.size {
    identical(targets[k], stride.marks[model.mark(group[k], step)])
  }
}

spec fn has_targets(samples: [Sample], group: [Candidate], stride: Stride, count: Int) -> Bool {
  count <= samples.size
    and every i in 0..count { are_targets(samples[i].targets, group, stride, i) }
}

spec fn has_placements(placements: Placements, group: [Candidate], stride: Stride) -> Bool {
  has_centers(placements.center, group) and every k in 0..group.size {
    identical(placements.tilt.at(k), model.tilt(group[k], stride))
  }
}

spec fn has_misses(miss: Row, group: [Candidate], stride: Stride) -> Bool {
  group.size <= lanes and every k in 0..group.size {
    exact = model.miss(group[k], stride)
    identical(miss[k], if exact.is_nan() { F32.infinity() } else { exact })
  }
}

// The rough measure of whether a linkage avoids dragging.

spec fn is_above_lowest_foot(height: F32, candidate: Candidate, stride: Stride) -> Bool {
  not (height < model.lowest_foot(candidate, stride, angle_count))
}

proof fn foot_is_not_lower(candidate: Candidate, stride: Stride, step: Int, steps: Int) {
  require 0 <= step < steps
  decreases steps

  claim not (model.placed(candidate, stride, model.pose(candidate.linkage, step).foot).y
    < model.lowest_foot(candidate, stride, steps))

  if step < steps - 1 { foot_is_not_lower(candidate, stride, step, steps - 1) }
}

spec fn is_ordinary(center: Point, tilt: Point) -> Bool {
  tilt.length_squared() <= 1.001
    and motion.is_within(tilt, 2.0)
    and motion.is_within(center, 4000.0)
}

spec fn stands_high(candidate: Candidate, stride: Stride, low_foot: F32) -> Bool {
  linkage = candidate.linkage
  axle = model.placed(candidate, stride, Point { x: 0.0, y: 0.0 })
  pivot = model.placed(candidate, stride, Point { x: millimeters(linkage.frame), y: 0.0 })
  is_ordinary(model.center(linkage), model.tilt(candidate, stride))
    and axle.y - millimeters(linkage.crank) >= low_foot + drag_margin
    and pivot.y - millimeters(linkage.rocker) - knee_slack >= low_foot + drag_margin
}

proof fn rough_measure_is_cautious(candidate: Candidate, stride: Stride, low_foot: F32) {
  require is_above_lowest_foot(low_foot, candidate, stride),
    stands_high(candidate, stride, low_foot)

  claim model.avoids_dragging(candidate, stride)

  spec pivot =
    model.placed(candidate, stride, Point { x: millimeters(candidate.linkage.frame), y: 0.0 })
  spec bottom = pivot.y - millimeters(candidate.linkage.rocker) - knee_slack
  joints_are_in_place(candidate, stride, angle_count)
  prove pivot.y >= bottom
  adding_keeps_order(model.lowest_foot(candidate, stride, angle_count), low_foot, bottom)
  unfold model.avoids_dragging(candidate, stride)
}

proof fn adding_keeps_order(low: F32, high: F32, joint: F32) {
  require not low.is_nan(), not (high < low), joint >= high + drag_margin

  claim low + drag_margin <= high + drag_margin
}

// No foot's height is a NaN, and no knee is below the rocker's circle by as much as the slack.
proof fn joints_are_in_place(candidate: Candidate, stride: Stride, steps: Int) {
  require is_ordinary(model.center(candidate.linkage), model.tilt(candidate, stride)), steps >= 0
  decreases steps

  spec pivot =
    model.placed(candidate, stride, Point { x: millimeters(candidate.linkage.frame), y: 0.0 })
  claim not model.lowest_foot(candidate, stride, steps).is_nan()
  claim model.lowest_knee(candidate, stride, steps)
    >= pivot.y - millimeters(candidate.linkage.rocker) - knee_slack

  prove pivot.y.abs() <= 20_000.0
  if steps > 0 {
    joints_are_in_place(candidate, stride, steps - 1)
    pose_is_closed(candidate.linkage, steps - 1)
    spec pose = model.pose(candidate.linkage, steps - 1)
    knee_is_on_its_circle(
      pose.knee,
      Point { x: millimeters(candidate.linkage.frame), y: 0.0 },
      millimeters(candidate.linkage.rocker),
      model.center(candidate.linkage),
      model.tilt(candidate, stride),
    )
    prove model.placed(candidate, stride, pose.foot).y.abs() <= 30_000.0
  }
}

proof fn pose_is_closed(linkage: Linkage, step: Int) {
  spec pose = model.pose(linkage, step)
  claim motion.is_within(pose.foot, 3200.0) and motion.is_within(pose.knee, 400.0)
  claim motion.is_rod(Point { x: millimeters(linkage.frame), y: 0.0 }, pose.knee, linkage.rocker)
}

proof fn knee_is_on_its_circle(knee: Point, pivot: Point, rocker: F32, center: Point, tilt: Point) {
  require motion.is_within(knee, 400.0), motion.is_within(pivot, 161.0), 9.9 <= rocker <= 160.1
  require is_ordinary(center, tilt)
  require ((knee - pivot).length_squared() - rocker * rocker).abs() <= 0.09 * rocker

  claim (knee - center).rotate(tilt).y >= (pivot - center).rotate(tilt).y - rocker - knee_slack

  spec arm = knee - pivot
  turning_keeps_length(arm.x, arm.y, tilt.y, tilt.x, rocker)
}

// A case of the Cauchy-Schwarz inequality.
proof fn turning_keeps_length(x: F32, y: F32, a: F32, b: F32, radius: F32) {
  require x.abs() <= 562.0, y.abs() <= 562.0, a.abs() <= 2.0, b.abs() <= 2.0, 9.9 <= radius <= 160.1
  require (x * x + y * y - radius * radius).abs() <= 0.09 * radius, b * b + a * a <= 1.001

  claim x * a + y * b >= -radius - 0.5

  spec u = F64(x) + F64(radius) * F64(a)
  spec v = F64(y) + F64(radius) * F64(b)
  prove u * u + v * v >= 0.0
}
