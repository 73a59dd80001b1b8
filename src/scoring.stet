// Scores many candidates at once, one in each SIMD lane.
//
// Each lane rounds just where motion.stet and fit.stet do, and is proved to give their bits. A
// negation rounds nothing, so those are moved about freely. Regrouping a sum, moving a halving or
// fusing a multiply here alone would break the proof. `stet doc src/scoring.stet --code` prints the
// code without it.
part scoring/joints, scoring/dragging, proofs/scoring

import masks { Lane16 }
import ./batch { Batch }
import ./fit { Candidate, Turn, drag_margin }
import ./fit_model as model
import ./floats { smaller }
import ./linkage { Linkage, Side }
import ./motion { angle_count, crank_directions, millimeters }
import ./numbers { lengths_at, start_row }
import ./stride { Point, Stride, mark_count }

const lanes = 16

type Row = [F32; lanes]

const zeros: Row = [0.0; lanes]

// The candidates that are in the lanes, which only the proofs know about. Other lanes are spare.
type Group = ProofOnly<List<Candidate>>

data Points { x: Row = zeros, y: Row = zeros }

type Mark = u32 where it < mark_count

// What one pass round the turn leaves for the next, at one crank angle. A turn's samples and the
// stride just fill the fastest cache, so working a value out again is quicker than adding a field.
data Sample {
  knee: Points = Points {},
  foot: Points = Points {},
  length: Row = zeros,  // of the chord from this foot to the next
  marks: [Mark; lanes] = [0; lanes],
  targets: [Point; lanes] = [Point { x: 0.0, y: 0.0 }; lanes],
}

// How many samples each stage of a lookup runs ahead of the next, so that neither has to wait.
const lead = 3

// The sample after the last angle's repeats the first, and the rest are room to run ahead into.
const sample_count = angle_count + 2 * lead

// Working space, which each call fills afresh. The samples are a List since loops over an array
// are unrolled, and then outgrow the instruction cache.
pub type Scratch { samples: List<Sample> } where samples.size == sample_count

pub fn Scratch.new() -> Scratch { Scratch { samples: List.filled(sample_count, Sample {}) } }

data Placements { center: Points, tilt: Points }

// How well each candidate fits the stride, with no regard to limits, and at what tilt.
pub data Fits {
  scores: batch.Scores = [F32.infinity(); batch.capacity],
  tilt_x: [F32; batch.capacity] = [0.0; batch.capacity],
  tilt_y: [F32; batch.capacity] = [0.0; batch.capacity],
}

pub inline fn Fits.tilt(self, lane: Int) -> Point {
  require 0 <= lane < batch.capacity

  Point { x: @tilt_x[lane], y: @tilt_y[lane] }
}

// Spare lanes score infinity, and have no tilt.
spec fn are_fits(fits: Fits, candidates: Batch, stride: Stride) -> Bool {
  (every lane in 0..candidates.size {
    identical(fits.scores[lane], model.score(candidates.candidate(lane), stride))
      and identical(fits.tilt(lane), model.tilt(candidates.candidate(lane), stride))
  })
    and every lane in candidates.size..batch.capacity {
      identical(fits.scores[lane], F32.infinity())
        and identical(fits.tilt(lane), Point { x: 0.0, y: 0.0 })
    }
}

fn plain_fits(candidates: Batch, stride: Stride) -> Fits {
  claim are_fits(result, candidates, stride)
  claim never panics
  claim terminates

  var fits = Fits {}
  for lane in 0..candidates.size {
    candidate = candidates.candidate(lane)
    tilt = fit.measure(candidate, stride).placement.tilt
    fits.scores[lane] = fit.score(candidate, stride)
    (fits.tilt_x[lane], fits.tilt_y[lane]) = (tilt.x, tilt.y)
  }

  fits
}

pub simd fn score_fits(candidates: Batch, stride: Stride, edit scratch: Scratch) -> Fits {
  claim are_fits(result, candidates, stride)
  claim same as plain_fits except [scratch]

  edit samples = scratch.samples[..]
  var fits = Fits {}, first: Size = 0
  while first < candidates.size and first <= batch.capacity - lanes {
    invariant samples.size == sample_count and first % lanes == 0 and first <= batch.capacity
    invariant every lane in 0..min(first, candidates.size) {
      identical(fits.scores[lane], model.score(candidates.candidate(lane), stride))
    }

    invariant every lane in 0..min(first, candidates.size) {
      identical(fits.tilt(lane), model.tilt(candidates.candidate(lane), stride))
    }

    (found, tilt) = score_group(candidates, first, stride, edit samples)
    fits.scores[first..first + lanes].copy_from(found)
    fits.tilt_x[first..first + lanes].copy_from(tilt.x)
    fits.tilt_y[first..first + lanes].copy_from(tilt.y)
    first += lanes
  }

  fits.scores[candidates.size..].fill(F32.infinity())
  fits.tilt_x[candidates.size..].fill(0.0)
  fits.tilt_y[candidates.size..].fill(0.0)
  fits
}

// Returns each lane's score and tilt.
inline fn score_group(
  candidates: Batch,
  first: Size,
  stride: Stride,
  edit samples: [Sample],
) -> (Row, Points) {
  require first + lanes <= batch.capacity, first < candidates.size, samples.size == sample_count
  claim every k in 0..min(lanes, candidates.size - first) {
    identical(result.0[k], model.score(candidates.candidate(first + k), stride))
      and identical(result.1.at(k), model.tilt(candidates.candidate(first + k), stride))
  }

  group: Group = proof_only(group_at(candidates, first))
  rods = Rods(candidates, first, group)
  solve_joints(rods, candidates.knee_side, edit samples, group)
  (perimeter, center) = measure_chords(edit samples, group)
  var walk = Walk(candidates, first, perimeter, group)
  placements = Placements {
    center,
    tilt: pair_and_tilt(edit walk, center, stride, edit samples, group),
  }

  miss = misses(samples, perimeter, placements, group, proof_only(stride))
  (unless_dragging(miss, rods, samples, placements, group, proof_only(stride)), placements.tilt)
}

// Returns each path's perimeter and center.
inline fn measure_chords(edit samples: [Sample], group: Group) -> (Row, Points) {
  require samples.size == sample_count
  proved require has_joints(samples, group)
  claim has_joints(samples, group) and has_lengths(samples, group, angle_count)
  claim has_perimeters(result.0, group) and has_centers(result.1, group)

  var perimeter = zeros, moment = Points {}, center = Points {}
  for i in 0..angle_count {
    invariant has_joints(samples, group) and has_lengths(samples, group, i)
    invariant every k in 0..group.size {
      identical(perimeter[k], model.walked(group[k].linkage, i))
    }

    invariant every k in 0..group.size {
      identical(moment.at(k), model.moment(group[k].linkage, i))
    }

    (from, to) = (samples[i].foot, samples[i + 1].foot)
    var length = zeros
    for k in 0..lanes {
      (x, y) = (to.x[k] - from.x[k], to.y[k] - from.y[k])
      length[k] = (x * x + y * y).sqrt()
      perimeter[k] += length[k]
      moment.x[k] += (from.x[k] + to.x[k]) * 0.5 * length[k]
      moment.y[k] += (from.y[k] + to.y[k]) * 0.5 * length[k]
    }

    samples[i].length = length
  }

  for k in 0..lanes {
    center.x[k] = moment.x[k] / perimeter[k]
    center.y[k] = moment.y[k] / perimeter[k]
  }

  (perimeter, center)
}

// Goes round the stride in step with each foot.
data Walk {
  turn: Turn,
  start: [i32; lanes] = [0; lanes],
  marks_per_millimeter: Row = zeros,
  walked: Row = zeros,
}

inline fn Walk.new(candidates: Batch, first: Size, perimeter: Row, group: Group) -> Walk {
  require first + lanes <= batch.capacity
  proved require is_group(group, candidates, first) and has_perimeters(perimeter, group)
  claim result.is_at(group, 0)

  var walk = Walk { turn: candidates.turn }
  for k in 0..lanes {
    walk.start[k] = candidates.rows[start_row][first + k]
    walk.marks_per_millimeter[k] = F32(mark_count) / perimeter[k]
  }

  walk
}

// Passes over the next chord, and returns the mark for its middle.
inline fn Walk.next(edit self, length: Row, group: Group, chord: ProofOnly<Int>) -> [Mark; lanes] {
  proved require chord >= 0 and group.size <= lanes
  spec is_in_step = (old self).is_at(group, chord) and are_lengths(length, group, chord)
  claim if is_in_step { @is_at(group, chord + 1) and are_marks(result, group, chord) }

  var marks: [Mark; lanes] = [0; lanes]
  for k in 0..lanes {
    ahead =
      ((@walked[k] + length[k] * 0.5) * @marks_per_millimeter[k]).to_int_clamped(0, mark_count)
    step = if @turn is :clockwise { -i32(ahead) } else { i32(ahead) }
    marks[k] = u32.wrap(@start[k] +% step) & (mark_count - 1)  // The loop wraps round.
    @walked[k] += length[k]
  }

  marks
}

inline fn Sample.look_up_targets(edit self, stride: Stride) {
  claim every k in 0..lanes { identical(@targets[k], stride.marks[@marks[k]]) }

  for k in 0..lanes { @targets[k] = stride.marks[Int(@marks[k])] }
}

inline fn Sample.target_rows(self) -> Points {
  claim every k in 0..lanes { identical(result.at(k), @targets[k]) }

  var rows = Points {}
  for k in 0..lanes { (rows.x[k], rows.y[k]) = (@targets[k].x, @targets[k].y) }
  rows
}

// Finds each chord's target, and returns the best tilts. Targets are looked up a lane at a time,
// which costs least while the vector units are busy with the tilts.
inline fn pair_and_tilt(
  edit walk: Walk,
  center: Points,
  stride: Stride,
  edit samples: [Sample],
  group: Group,
) -> Points {
  require samples.size == sample_count
  proved require has_joints(samples, group) and has_lengths(samples, group, angle_count)
  proved require walk.is_at(group, 0) and has_centers(center, group)
  claim has_joints(samples, group) and has_lengths(samples, group, angle_count)
  claim has_targets(samples, group, stride, angle_count)
  claim every k in 0..group.size { identical(result.at(k), model.tilt(group[k], stride)) }

  for i in 0..2 * lead {
    samples[i].marks = walk.next(samples[i].length, group, proof_only(i))
  }

  for i in 0..lead {
    invariant has_joints(samples, group) and has_lengths(samples, group, angle_count)
    invariant has_marks(samples, group, 2 * lead) and has_targets(samples, group, stride, i)

    samples[i].look_up_targets(stride)
  }

  var sum = Points {}
  for i in 0..angle_count {
    invariant i + 2 * lead > angle_count or walk.is_at(group, i + 2 * lead)
    invariant has_marks(samples, group, min(i + 2 * lead, angle_count))
    invariant has_targets(samples, group, stride, min(i + lead, angle_count))
    invariant every k in 0..group.size { identical(sum.at(k), model.pull(group[k], stride, i)) }

    samples[i + 2 * lead].marks =
      walk.next(samples[i + 2 * lead].length, group, proof_only(i + 2 * lead))
    samples[i + lead].look_up_targets(stride)

    arm = arms(samples[i].foot, samples[i + 1].foot, center)
    (target, length) = (samples[i].target_rows(), samples[i].length)
    for k in 0..lanes {
      sum.x[k] += (arm.x[k] * target.x[k] + arm.y[k] * target.y[k]) * length[k]
      sum.y[k] += (arm.x[k] * target.y[k] - arm.y[k] * target.x[k]) * length[k]
    }
  }

  var tilt = Points {}
  for k in 0..lanes {
    size = (sum.x[k] * sum.x[k] + sum.y[k] * sum.y[k]).sqrt()
    (tilt.x[k], tilt.y[k]) = (sum.x[k] / size, sum.y[k] / size)
  }

  tilt
}

// Returns the steps from the paths' centers to the middles of these chords.
inline fn arms(from: Points, to: Points, center: Points) -> Points {
  claim every k in 0..lanes {
    identical(result.at(k), (from.at(k) + to.at(k)) * 0.5 - center.at(k))
  }

  var arm = Points {}
  for k in 0..lanes {
    arm.x[k] = (from.x[k] + to.x[k]) * 0.5 - center.x[k]
    arm.y[k] = (from.y[k] + to.y[k]) * 0.5 - center.y[k]
  }

  arm
}

// A miss that would be a NaN is infinite.
inline fn misses(
  samples: [Sample],
  perimeter: Row,
  placements: Placements,
  group: Group,
  stride: ProofOnly<Stride>,
) -> Row {
  require samples.size == sample_count
  proved require has_joints(samples, group) and has_lengths(samples, group, angle_count)
  proved require has_targets(samples, group, stride, angle_count)
  proved require has_perimeters(perimeter, group) and has_placements(placements, group, stride)
  claim has_misses(result, group, stride)

  Placements { center, tilt } = placements
  var squares = zeros, miss = zeros
  for i in 0..angle_count {
    invariant every k in 0..group.size { identical(squares[k], model.squares(group[k], stride, i)) }

    arm = arms(samples[i].foot, samples[i + 1].foot, center)
    (target, length) = (samples[i].target_rows(), samples[i].length)
    squares = plus_gaps(squares, arm, tilt, target, length)
  }

  for k in 0..lanes {
    miss[k] = smaller((squares[k] / perimeter[k]).sqrt(), F32.infinity())
  }

  miss
}

inline fn plus_gaps(squares: Row, arm: Points, tilt: Points, target: Points, length: Row) -> Row {
  claim every k in 0..lanes {
    identical(
      result[k],
      squares[k] + (arm.at(k).rotate(tilt.at(k)) - target.at(k)).length_squared() * length[k],
    )
  }

  var sum = zeros
  for k in 0..lanes {
    x = arm.x[k] * tilt.x[k] - arm.y[k] * tilt.y[k] - target.x[k]
    y = arm.x[k] * tilt.y[k] + arm.y[k] * tilt.x[k] - target.y[k]
    sum[k] = squares[k] + (x * x + y * y) * length[k]
  }

  sum
}
