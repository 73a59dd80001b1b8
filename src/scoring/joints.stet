// Finds each lane's knee and foot at every angle of the crank, rounding as motion.stet does.
part of scoring

// The linkages' lengths in millimeters, in the forms that each angle needs.
data Rods {
  frame: Row = zeros,
  crank: Row = zeros,
  rocker: Row = zeros,
  coupler_squared: Row = zeros,
  half_excess: Row = zeros,  // of the coupler's square over the rocker's
  foot_along: Row = zeros,   // as a share of the coupler
  foot_across: Row = zeros,
}

// Where the knee is, in shares of the line from the pin to the pivot, on either side of it.
data Crossings { along: Row = zeros, across: Row = zeros }

// Where each pin is, and the step from there to its knee.
data Legs { pin: Points, step: Points }

inline fn Rods.new(candidates: Batch, first: Size, group: Group) -> Rods {
  require first + lanes <= batch.capacity
  proved require is_group(group, candidates, first)
  claim has_rods(result, group)

  var rods = Rods {}
  for k in 0..lanes {
    lengths = lengths_at(candidates.rows, first + k)
    (near, far) = (F32(lengths.coupler) / 10.0, F32(lengths.rocker) / 10.0)
    rods.frame[k] = F32(lengths.frame) / 10.0
    rods.crank[k] = F32(lengths.crank) / 10.0
    rods.rocker[k] = far
    rods.coupler_squared[k] = near * near
    rods.half_excess[k] = 0.5 * (near * near - far * far)
    rods.foot_along[k] = F32(lengths.foot_along) / 10.0 / near
    rods.foot_across[k] = F32(lengths.foot_across) / 10.0 / near
  }

  rods
}

// The pin is as far from the pivot at an angle as at its mirror image across the frame, so the two
// share a division and a square root. Those are slow, and are started two angles and one ahead.
inline fn solve_joints(rods: Rods, side: Side, edit samples: [Sample], group: Group) {
  require samples.size == sample_count
  proved require has_rods(rods, group)
    and every candidate in group { candidate.linkage.knee_side == side }
  claim has_joints(samples, group)

  directions = crank_directions[..angle_count]
  var crossings = rods.crossings(rods.inverse_reach(directions[0]))
  var inverse = rods.inverse_reach(directions[1])
  for i in 0..angle_count / 2 + 1 {
    // The root is ready for this angle, and the division for the next.
    invariant every k in 0..lanes { crossings.holds(k, rods, crank_directions[i]) }
    invariant every k in 0..lanes {
      identical(inverse[k], inverse_at(rods, k, crank_directions[i + 1]))
    }

    invariant every j in 0..i { samples[j].has_pose(group, j) }
    invariant every j in angle_count - i + 1..angle_count { samples[j].has_pose(group, j) }

    next_inverse = rods.inverse_reach(directions[i + 2])
    next_crossings = rods.crossings(inverse)
    (legs, mirrored) = rods.legs(directions[i], crossings, side)
    proof joints_are_poses(rods, side, crossings, legs, mirrored, group, i)

    // Half a turn is its own mirror image, and there the second of these is the one to keep.
    samples[angle_count - i].set_joints(rods, mirrored)
    samples[i].set_joints(rods, legs)
    (crossings, inverse) = (next_crossings, next_inverse)
  }

  samples[angle_count].foot = samples[0].foot
}

// Returns one over the squared distance from the pin to the pivot.
inline fn Rods.inverse_reach(self, direction: Point) -> Row {
  claim every k in 0..lanes { identical(result[k], inverse_at(self, k, direction)) }

  var inverse = zeros
  for k in 0..lanes {
    (x, y) = (@frame[k] - direction.x * @crank[k], direction.y * @crank[k])
    inverse[k] = 1.0 / (x * x + y * y)
  }

  inverse
}

inline fn Rods.crossings(self, inverse_reach: Row) -> Crossings {
  claim every k in 0..lanes {
    identical(result.along[k], along_at(self, k, inverse_reach[k]))
  }

  claim every k in 0..lanes {
    identical(result.across[k], across_at(self, k, inverse_reach[k]))
  }

  var crossings = Crossings {}
  for k in 0..lanes {
    along = 0.5 + @half_excess[k] * inverse_reach[k]
    crossings.along[k] = along
    crossings.across[k] = (@coupler_squared[k] * inverse_reach[k] - along * along).sqrt()
  }

  crossings
}

// Returns the legs with the crank in this direction, and in its mirror image.
inline fn Rods.legs(self, direction: Point, crossings: Crossings, side: Side) -> (Legs, Legs) {
  claim every k in 0..lanes { result.0.holds(k, self, direction, crossings, side) }
  claim every k in 0..lanes { result.1.mirrors(k, self, direction, crossings, side) }

  is_left = side is :left
  var pin = Points {}, step = Points {}, mirrored_pin = Points {}, mirrored_step = Points {}
  for k in 0..lanes {
    (x, y) = (direction.x * @crank[k], direction.y * @crank[k])
    (reach, along, root) = (@frame[k] - x, crossings.along[k], crossings.across[k])
    across = if is_left { root } else { -root }
    (pin.x[k], pin.y[k]) = (x, y)
    (step.x[k], step.y[k]) = (reach * along + y * across, reach * across - y * along)
    (mirrored_pin.x[k], mirrored_pin.y[k]) = (x, -y)
    mirrored_step.x[k] = reach * along - y * across
    mirrored_step.y[k] = reach * across + y * along
  }

  (Legs { pin, step }, Legs { pin: mirrored_pin, step: mirrored_step })
}

inline fn Sample.set_joints(edit self, rods: Rods, legs: Legs) {
  claim every k in 0..lanes {
    identical(@knee.at(k), legs.knee(k)) and identical(@foot.at(k), legs.foot(k, rods))
  }

  (pin, leg) = (legs.pin, legs.step)
  var knee = Points {}, foot = Points {}
  for k in 0..lanes {
    (knee.x[k], knee.y[k]) = (pin.x[k] + leg.x[k], pin.y[k] + leg.y[k])
    foot.x[k] = pin.x[k] + leg.x[k] * rods.foot_along[k] - leg.y[k] * rods.foot_across[k]
    foot.y[k] = pin.y[k] + leg.y[k] * rods.foot_along[k] + leg.x[k] * rods.foot_across[k]
  }

  @knee = knee
  @foot = foot
}
