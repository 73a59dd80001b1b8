// Finds the lanes whose linkages would drag on the ground, by the rule in fit.stet.
part of scoring

// In millimeters, and hundreds of times what rounding can move a knee off the rocker's circle.
const knee_slack = 1.0

// Whether every lane avoids dragging even by a rough and cautious measure, as a refined pool's
// usually do. A few of the feet can't be lower than all of them, nor a knee below its circle.
inline fn all_stand_high(
  rods: Rods,
  samples: [Sample],
  placements: Placements,
  group: Group,
  stride: ProofOnly<Stride>,
) -> Bool {
  require samples.size == sample_count
  proved require has_rods(rods, group)
    and has_joints(samples, group)
    and has_placements(placements, group, stride)
  claim if result {
    every k in 0..group.size { model.avoids_dragging(group[k], stride) }
  }

  var low_foot = [F32.infinity(); lanes]
  for eighth in 0..8 {
    invariant every k in 0..group.size { is_above_lowest_foot(low_foot[k], group[k], stride) }

    step = eighth * (angle_count / 8)
    proof {
      prove every k in 0..group.size {
        is_above_lowest_foot(
          model.placed(group[k], stride, model.pose(group[k].linkage, step).foot).y,
          group[k],
          stride,
        )
      } by {
        foot_is_not_lower(group[k], stride, step, angle_count)
      }
    }

    low_foot = lower(low_foot, placements.heights(samples[step].foot))
  }

  (axle, pivot) = (placements.heights(Points {}), placements.heights(Points { x: rods.frame }))
  prove every k in 0..group.size {
    if stands_high(group[k], stride, low_foot[k]) { model.avoids_dragging(group[k], stride) }
  } by {
    rough_measure_is_cautious(group[k], stride, low_foot[k])
  }

  high = masks.bitmask_x16(k => {
    lowest_allowed = low_foot[k] + drag_margin
    placements.is_ordinary(k)
      & (axle[k] - rods.crank[k] >= lowest_allowed)
      & (pivot[k] - rods.rocker[k] - knee_slack >= lowest_allowed)
  })

  high == 0xffff
}

// A knee's circle only keeps its size if the tilt has a length of 1, and rounding only stays small
// if the center is near. No real stride is known to upset either, but the proof has to be sure.
inline fn Placements.is_ordinary(self, k: Lane16) -> Bool {
  (@tilt.x[k] * @tilt.x[k] + @tilt.y[k] * @tilt.y[k] <= 1.001)
    & (@tilt.x[k].abs() <= 2.0)
    & (@tilt.y[k].abs() <= 2.0)
    & (@center.x[k].abs() <= 4000.0)
    & (@center.y[k].abs() <= 4000.0)
}

// Returns `miss`, with infinity in each lane whose linkage drags.
inline fn unless_dragging(
  miss: Row,
  rods: Rods,
  samples: [Sample],
  placements: Placements,
  group: Group,
  stride: ProofOnly<Stride>,
) -> Row {
  require samples.size == sample_count
  proved require has_rods(rods, group)
    and has_joints(samples, group)
    and has_placements(placements, group, stride)
  proved require has_misses(miss, group, stride)
  claim every k in 0..group.size { identical(result[k], model.score(group[k], stride)) }

  if all_stand_high(rods, samples, placements, group, stride) { return miss }

  var lowest_foot = [F32.infinity(); lanes], lowest_knee = [F32.infinity(); lanes]
  for i, sample in samples[..angle_count] {
    invariant every k in 0..group.size {
      identical(lowest_foot[k], model.lowest_foot(group[k], stride, i))
    }

    invariant every k in 0..group.size {
      identical(lowest_knee[k], model.lowest_knee(group[k], stride, i))
    }

    lowest_foot = lower(lowest_foot, placements.heights(sample.foot))
    lowest_knee = lower(lowest_knee, placements.heights(sample.knee))
  }

  (axle, pivot) = (placements.heights(Points {}), placements.heights(Points { x: rods.frame }))
  var score = zeros
  for k in 0..lanes {
    lowest_allowed = lowest_foot[k] + drag_margin
    is_clear = (lowest_knee[k] >= lowest_allowed)
      & (axle[k] - rods.crank[k] >= lowest_allowed)
      & (pivot[k] >= lowest_allowed)
    score[k] = if is_clear { miss[k] } else { F32.infinity() }
  }

  score
}

inline fn Placements.heights(self, points: Points) -> Row {
  claim every k in 0..lanes {
    identical(result[k], (points.at(k) - @center.at(k)).rotate(@tilt.at(k)).y)
  }

  var height = zeros
  for k in 0..lanes {
    height[k] =
      (points.x[k] - @center.x[k]) * @tilt.y[k] + (points.y[k] - @center.y[k]) * @tilt.x[k]
  }

  height
}

inline fn lower(a: Row, b: Row) -> Row {
  claim every k in 0..lanes { identical(result[k], min(a[k], b[k])) }

  var low = zeros
  for k in 0..lanes { low[k] = min(a[k], b[k]) }

  low
}
