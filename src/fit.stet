// The measure of fit, worked out plainly for one candidate at a time.
//
// The foot's path is a loop of 64 chords. The middle of each is paired with the mark that's the
// same share of the way round the stride, and counts in proportion to the chord's length. The frame
// is moved and tilted to bring the pairs together, and the root mean square of their gaps is the
// miss.
import vectors { vec2 }
import ./fit_model as model
import ./linkage { Linkage }
import ./motion { Pose, angle_count, crank_directions, millimeters }
import ./stride { Point, Stride, mark_count }

// A linkage drags on the ground unless its other joints stay this many millimeters above the lowest
// point of its foot's path. That's so with legs or without. Standing on legs is a separate rule.
pub const drag_margin = 15.0

pub type Mark = Int where 0 <= it < mark_count

// The way that the crank turns to take the foot round the stride as it was drawn.
pub table Turn     | step: i32 {
  counterclockwise | 1
  clockwise        | -1
}

// `start` is the mark that's paired with the foot when the crank points at the pivot.
pub data Candidate { linkage: Linkage, turn: Turn, start: Mark }

pub data Scored { candidate: Candidate, score: F32 }

// How the linkage stands over the stride. `tilt` is the direction from the axle to the pivot, and
// `center` is the point of the untilted linkage that goes over the middle of the stride.
pub data Placement { center: Point, tilt: Point }

pub fn Placement.place(self, point: Point) -> Point { (point - @center).rotate(@tilt) }

// How far the frame is turned counterclockwise from level, in tenths of a degree.
pub fn printed_tilt(tilt: Point) -> Int {
  degrees = tilt.y.atan2(tilt.x).to_degrees()
  (10.0 * F64(degrees)).round().to_int() else panic("a toy with a finite miss has a tilt")
}

// `miss` is in millimeters.
pub data Fit { miss: F32, placement: Placement, avoids_dragging: Bool }

// Lower is better. A linkage that would drag on the ground scores infinity, and so would one
// whose miss couldn't be worked out, since a NaN can't be ranked.
pub fn Fit.score(self) -> F32 {
  if @avoids_dragging and not @miss.is_nan() { @miss } else { F32.infinity() }
}

pub fn score(candidate: Candidate, stride: Stride) -> F32 {
  claim identical(result, model.score(candidate, stride))

  measure(candidate, stride).score()
}

data Chord { middle: Point, length: F32 }

spec fn are_chords(chords: [Chord], linkage: Linkage) -> Bool {
  chords.size == angle_count and every i in 0..angle_count {
    identical(chords[i].middle, model.middle(linkage, i))
      and identical(chords[i].length, model.length(linkage, i))
  }
}

pub fn measure(candidate: Candidate, stride: Stride) -> Fit {
  claim identical(result.miss, model.miss(candidate, stride))
  claim result.avoids_dragging == model.avoids_dragging(candidate, stride)
  claim identical(result.placement.center, model.center(candidate.linkage))
  claim identical(result.placement.tilt, model.tilt(candidate, stride))

  poses = crank_directions.map(direction => motion.pose(candidate.linkage, direction))
  prove every i in 0..angle_count + 1 {
    identical(poses[i % angle_count], model.pose(candidate.linkage, i))
  } by {
    unfold model.pose(candidate.linkage, i)
  }

  chords = List.filled_by(angle_count, i => {
    (from, to) = (poses[i].foot, poses[(i + 1) % angle_count].foot)
    Chord { middle: (from + to) * 0.5, length: (to - from).length() }
  })

  var perimeter = F32(0), moment = vec2(F32(0), F32(0))
  prove are_chords(chords, candidate.linkage)
  for i, chord in chords {
    invariant identical(perimeter, model.walked(candidate.linkage, i))
    invariant identical(moment, model.moment(candidate.linkage, i))

    perimeter += chord.length
    moment += chord.middle * chord.length
  }

  center = moment / perimeter
  prove identical(perimeter, model.perimeter(candidate.linkage))
  prove identical(center, model.center(candidate.linkage))
  targets = pair_with_marks(chords, perimeter, candidate, stride)
  placement = Placement {
    center,
    tilt: best_tilt(chords, center, targets, proof_only(candidate), proof_only(stride)),
  }

  var squares = F32(0)
  for i, chord in chords {
    invariant identical(squares, model.squares(candidate, stride, i))

    squares += (placement.place(chord.middle) - targets[i]).length_squared() * chord.length
  }

  Fit {
    miss: (squares / perimeter).sqrt(),
    placement,
    avoids_dragging: avoids_dragging(candidate, poses, placement, proof_only(stride)),
  }
}

spec fn are_targets(targets: [Point], candidate: Candidate, stride: Stride, count: Int) -> Bool {
  targets.size == count and every i in 0..count {
    identical(targets[i], stride.marks[model.mark(candidate, i)])
  }
}

fn pair_with_marks(
  chords: [Chord],
  perimeter: F32,
  candidate: Candidate,
  stride: Stride,
) -> List<Point> {
  proved require are_chords(chords, candidate.linkage)
  proved require identical(perimeter, model.perimeter(candidate.linkage))
  claim are_targets(result, candidate, stride, angle_count)

  marks_per_millimeter = F32(mark_count) / perimeter
  var targets = List<Point>(), walked = F32(0)
  for i, chord in chords {
    invariant identical(walked, model.walked(candidate.linkage, i))

    // A chord's middle is within the perimeter. If that were 0, the miss would be a NaN anyway.
    marks = ((walked + chord.length * 0.5) * marks_per_millimeter).to_int_clamped(0, mark_count)
    mark = (candidate.start + candidate.turn.step * marks).floor_mod(mark_count)
    prove mark == model.mark(candidate, i)

    targets.push(stride.marks[mark])
    walked += chord.length
  }

  targets
}

// The rotation that minimizes the squared gaps has a closed form (the Procrustes problem).
fn best_tilt(
  chords: [Chord],
  center: Point,
  targets: [Point],
  candidate: ProofOnly<Candidate>,
  stride: ProofOnly<Stride>,
) -> Point {
  proved require are_chords(chords, candidate.linkage)
    and are_targets(targets, candidate, stride, angle_count)
  proved require identical(center, model.center(candidate.linkage))
  claim identical(result, model.tilt(candidate, stride))

  var sum = vec2(F32(0), F32(0))
  for i, chord in chords {
    invariant identical(sum, model.pull(candidate, stride, i))

    arm = chord.middle - center
    sum += vec2(arm.dot(targets[i]), arm.cross(targets[i])) * chord.length
  }

  sum / sum.length()
}

fn avoids_dragging(
  candidate: Candidate,
  poses: [Pose],
  placement: Placement,
  stride: ProofOnly<Stride>,
) -> Bool {
  proved require poses.size == angle_count
    and every i in 0..angle_count { identical(poses[i], model.pose(candidate.linkage, i)) }
  proved require identical(placement.center, model.center(candidate.linkage))
  proved require identical(placement.tilt, model.tilt(candidate, stride))
  claim result == model.avoids_dragging(candidate, stride)

  proof unfold model.pose(candidate.linkage, 0)
  var lowest_foot = F32.infinity(), lowest_knee = F32.infinity()
  for i, pose in poses {
    invariant identical(lowest_foot, model.lowest_foot(candidate, stride, i))
    invariant identical(lowest_knee, model.lowest_knee(candidate, stride, i))

    lowest_foot = min(lowest_foot, placement.place(pose.foot).y)
    lowest_knee = min(lowest_knee, placement.place(pose.knee).y)
  }

  lowest_pin = placement.place(poses[0].axle).y - millimeters(candidate.linkage.crank)
  lowest_allowed = lowest_foot + drag_margin
  lowest_knee >= lowest_allowed
    and lowest_pin >= lowest_allowed
    and placement.place(poses[0].pivot).y >= lowest_allowed
}
