// Scores many candidates at once, one in each SIMD lane.
//
// Each lane does the float operations of motion.stet and fit.stet in the same order, so the scores
// agree to the last bit. Regrouping a sum or fusing a multiply here alone would break that.
import ./fit { Candidate, ground_clearance }
import ./motion { angle_count, crank_directions, millimeters }
import ./stride { Stride, mark_count }

const lanes = 16

type Row = [F32; lanes]

const zeros: Row = [0.0; lanes]

data Points { x: Row = zeros, y: Row = zeros }

// The candidates, with a row for each field. The foot's offsets are shares of the coupler.
data Group {
  frame: Row = zeros,
  crank: Row = zeros,
  coupler: Row = zeros,
  rocker: Row = zeros,
  foot_along: Row = zeros,
  foot_across: Row = zeros,
  side: Row = zeros,
  step: [i32; lanes] = [0; lanes],
  start: [i32; lanes] = [0; lanes],
}

// What one pass round the turn leaves for the next, at one crank angle. These are kept in a List,
// since loops over an array of 64 are unrolled, and then outgrow the instruction cache.
data Sample {
  knee: Points = Points {},
  foot: Points = Points {},
  middle: Points = Points {},  // of the chord from this foot to the next
  length: Row = zeros,
  mark: [i32; lanes] = [0; lanes],
  target: Points = Points {},
}

data Placements { center: Points, tilt: Points }

fn plain_scores(candidates: [Candidate], stride: Stride) -> List<F32> {
  candidates.map(candidate => fit.score(candidate, stride))
}

pub simd fn scores(candidates: [Candidate], stride: Stride) -> List<F32> {
  tested claim same as plain_scores

  var all = List<F32>(), samples = List.filled(angle_count, Sample {})
  for chunk in candidates.chunks(lanes) {
    group = transpose(chunk)
    solve_joints(group, edit samples)
    (perimeter, center) = measure_chords(edit samples)
    pair_with_marks(group, perimeter, stride, edit samples)
    placements = Placements { center, tilt: best_tilts(samples, center) }
    row = unless_dragging(misses(samples, perimeter, placements), group, samples, placements)
    all.extend(row[..chunk.size])
  }

  all
}

// Spare lanes repeat the last candidate.
inline fn transpose(chunk: [Candidate]) -> Group {
  var group = Group {}
  for k in 0..lanes {
    Candidate { linkage, turn, start } = chunk[min(k, chunk.size - 1)]
    group.frame[k] = millimeters(linkage.frame)
    group.crank[k] = millimeters(linkage.crank)
    group.coupler[k] = millimeters(linkage.coupler)
    group.rocker[k] = millimeters(linkage.rocker)
    group.foot_along[k] = millimeters(linkage.foot_along) / group.coupler[k]
    group.foot_across[k] = millimeters(linkage.foot_across) / group.coupler[k]
    group.side[k] = linkage.knee_side.sign
    group.step[k] = turn.step
    group.start[k] = i32(start)
  }

  group
}

inline fn solve_joints(group: Group, edit samples: [Sample]) {
  for i, edit sample in samples {
    direction = crank_directions[i]
    var knee = Points {}, foot = Points {}
    for k in 0..lanes {
      (pin_x, pin_y) = (direction.x * group.crank[k], direction.y * group.crank[k])
      (reach_x, reach_y) = (group.frame[k] - pin_x, 0.0 - pin_y)
      coupler_squared = group.coupler[k] * group.coupler[k]
      inverse = 1.0 / (reach_x * reach_x + reach_y * reach_y)
      along = 0.5 + 0.5 * (coupler_squared - group.rocker[k] * group.rocker[k]) * inverse
      across = group.side[k] * (coupler_squared * inverse - along * along).sqrt()
      (leg_x, leg_y) = (reach_x * along - reach_y * across, reach_y * along + reach_x * across)
      knee.x[k] = pin_x + leg_x
      knee.y[k] = pin_y + leg_y
      foot.x[k] = pin_x + leg_x * group.foot_along[k] - leg_y * group.foot_across[k]
      foot.y[k] = pin_y + leg_y * group.foot_along[k] + leg_x * group.foot_across[k]
    }

    sample.knee = knee
    sample.foot = foot
  }
}

// Returns each path's perimeter and center.
inline fn measure_chords(edit samples: [Sample]) -> (Row, Points) {
  var perimeter = zeros, moment = Points {}
  for i in 0..samples.size {
    (from, to) = (samples[i].foot, samples[(i + 1) % angle_count].foot)
    var middle = Points {}, length = zeros
    for k in 0..lanes {
      (x, y) = (to.x[k] - from.x[k], to.y[k] - from.y[k])
      length[k] = (x * x + y * y).sqrt()
      middle.x[k] = (from.x[k] + to.x[k]) * 0.5
      middle.y[k] = (from.y[k] + to.y[k]) * 0.5
      perimeter[k] += length[k]
      moment.x[k] += middle.x[k] * length[k]
      moment.y[k] += middle.y[k] * length[k]
    }

    samples[i].middle = middle
    samples[i].length = length
  }

  (perimeter, divided(moment, perimeter))
}

inline fn pair_with_marks(group: Group, perimeter: Row, stride: Stride, edit samples: [Sample]) {
  var marks_per_millimeter = zeros, walked = zeros
  for k in 0..lanes { marks_per_millimeter[k] = F32(mark_count) / perimeter[k] }

  for edit sample in samples {
    length = sample.length
    var marks = [i32(0); lanes]
    for k in 0..lanes {
      // A chord's middle is within the perimeter, so the limits only spare the lane a branch.
      ahead =
        ((walked[k] + length[k] * 0.5) * marks_per_millimeter[k]).to_int_clamped(0, mark_count)
      marks[k] = group.start[k] +% group.step[k] *% i32(ahead)
      walked[k] += length[k]
    }

    sample.mark = marks
  }

  for edit sample in samples {
    for k in 0..lanes {
      target = stride.marks[Int(sample.mark[k] & (mark_count - 1))]  // The loop wraps round.
      sample.target.x[k] = target.x
      sample.target.y[k] = target.y
    }
  }
}

inline fn best_tilts(samples: [Sample], center: Points) -> Points {
  var sum = Points {}, size = zeros
  for sample in samples {
    (middle, target, length) = (sample.middle, sample.target, sample.length)
    for k in 0..lanes {
      (x, y) = (middle.x[k] - center.x[k], middle.y[k] - center.y[k])
      sum.x[k] += (x * target.x[k] + y * target.y[k]) * length[k]
      sum.y[k] += (x * target.y[k] - y * target.x[k]) * length[k]
    }
  }

  for k in 0..lanes { size[k] = (sum.x[k] * sum.x[k] + sum.y[k] * sum.y[k]).sqrt() }
  divided(sum, size)
}

inline fn misses(samples: [Sample], perimeter: Row, placements: Placements) -> Row {
  var squares = zeros, miss = zeros
  for sample in samples {
    (placed, target, length) = (placements.place(sample.middle), sample.target, sample.length)
    for k in 0..lanes {
      (x, y) = (placed.x[k] - target.x[k], placed.y[k] - target.y[k])
      squares[k] += (x * x + y * y) * length[k]
    }
  }

  for k in 0..lanes { miss[k] = (squares[k] / perimeter[k]).sqrt() }
  miss
}

// Returns `miss`, with infinity in each lane where a joint comes too near the ground.
inline fn unless_dragging(
  miss: Row,
  group: Group,
  samples: [Sample],
  placements: Placements,
) -> Row {
  var lowest_foot = [F32.infinity(); lanes], lowest_knee = [F32.infinity(); lanes]
  for sample in samples {
    (foot, knee) = (placements.place(sample.foot), placements.place(sample.knee))
    for k in 0..lanes {
      lowest_foot[k] = min(lowest_foot[k], foot.y[k])
      lowest_knee[k] = min(lowest_knee[k], knee.y[k])
    }
  }

  (axle, pivot) = (placements.place(Points {}), placements.place(Points { x: group.frame }))
  var score = zeros
  for k in 0..lanes {
    lowest_allowed = lowest_foot[k] + ground_clearance
    is_clear = (lowest_knee[k] >= lowest_allowed)
      & (axle.y[k] - group.crank[k] >= lowest_allowed)
      & (pivot.y[k] >= lowest_allowed)
    score[k] = if is_clear { miss[k] } else { F32.infinity() }
  }

  score
}

inline fn Placements.place(self, points: Points) -> Points {
  var placed = Points {}
  for k in 0..lanes {
    (x, y) = (points.x[k] - @center.x[k], points.y[k] - @center.y[k])
    placed.x[k] = x * @tilt.x[k] - y * @tilt.y[k]
    placed.y[k] = x * @tilt.y[k] + y * @tilt.x[k]
  }

  placed
}

inline fn divided(points: Points, divisor: Row) -> Points {
  var quotient = Points {}
  for k in 0..lanes {
    quotient.x[k] = points.x[k] / divisor[k]
    quotient.y[k] = points.y[k] / divisor[k]
  }

  quotient
}
