// The measure of fit, worked out plainly for one candidate at a time.
//
// The foot's path is a loop of 64 chords. The middle of each is paired with the mark that's the
// same share of the way round the stride, and counts in proportion to the chord's length. The frame
// is moved and tilted to bring the pairs together, and the root mean square of their gaps is the
// miss.
import vectors { vec2 }
import ./linkage { Linkage }
import ./motion { Pose, angle_count, crank_directions, millimeters }
import ./stride { Point, Stride, mark_count }

// How far the other joints stay above the foot's lowest point, in millimeters.
pub const ground_clearance = 15.0

pub type Mark = Int where 0 <= it < mark_count

// The way that the crank turns to take the foot round the stride as it was drawn.
pub table Turn     | step: i32 {
  counterclockwise | 1
  clockwise        | -1
}

// `start` is the mark that's paired with the foot when the crank points at the pivot.
pub data Candidate { linkage: Linkage, turn: Turn, start: Mark }

pub data Scored { candidate: Candidate, score: F32 }

// How the linkage stands over the stride. `tilt` is the direction from the axle to the pivot, and
// `center` is the point of the untilted linkage that goes over the middle of the stride.
pub data Placement { center: Point, tilt: Point }

pub fn Placement.place(self, point: Point) -> Point { (point - @center).rotate(@tilt) }

// `miss` is in millimeters.
pub data Fit { miss: F32, placement: Placement, clears_ground: Bool }

// Lower is better. A linkage that would drag on the ground scores infinity, and so would one
// whose miss couldn't be worked out, since a NaN can't be ranked.
pub fn score(candidate: Candidate, stride: Stride) -> F32 {
  fit = measure(candidate, stride)
  if fit.clears_ground and not fit.miss.is_nan() { fit.miss } else { F32.infinity() }
}

data Chord { middle: Point, length: F32 }

pub fn measure(candidate: Candidate, stride: Stride) -> Fit {
  poses = crank_directions.map(direction => motion.pose(candidate.linkage, direction))
  chords = List.filled_by(angle_count, i => {
    (from, to) = (poses[i].foot, poses[(i + 1) % angle_count].foot)
    Chord { middle: (from + to) * 0.5, length: (to - from).length() }
  })

  var perimeter = F32(0), moment = vec2(F32(0), F32(0))
  for chord in chords {
    perimeter += chord.length
    moment += chord.middle * chord.length
  }

  center = moment / perimeter
  targets = pair_with_marks(chords, perimeter, candidate, stride)
  placement = Placement { center, tilt: best_tilt(chords, center, targets) }

  var squares = F32(0)
  for i, chord in chords {
    squares += (placement.place(chord.middle) - targets[i]).length_squared() * chord.length
  }

  Fit {
    miss: (squares / perimeter).sqrt(),
    placement,
    clears_ground: clears_ground(candidate.linkage, poses, placement),
  }
}

fn pair_with_marks(
  chords: [Chord],
  perimeter: F32,
  candidate: Candidate,
  stride: Stride,
) -> List<Point> {
  marks_per_millimeter = F32(mark_count) / perimeter
  var targets = List<Point>(), walked = F32(0)
  for chord in chords {
    // A chord's middle is within the perimeter. If that were 0, the miss would be a NaN anyway.
    marks = ((walked + chord.length * 0.5) * marks_per_millimeter).to_int_clamped(0, mark_count)
    mark = (candidate.start + candidate.turn.step * marks).floor_mod(mark_count)
    targets.push(stride.marks[mark])
    walked += chord.length
  }

  targets
}

// The rotation that minimizes the squared gaps has a closed form (the Procrustes problem).
fn best_tilt(chords: [Chord], center: Point, targets: [Point]) -> Point {
  var sum = vec2(F32(0), F32(0))
  for i, chord in chords {
    arm = chord.middle - center
    sum += vec2(arm.dot(targets[i]), arm.cross(targets[i])) * chord.length
  }

  sum / sum.length()
}

fn clears_ground(linkage: Linkage, poses: [Pose], placement: Placement) -> Bool {
  var lowest_foot = F32.infinity(), lowest_knee = F32.infinity()
  for pose in poses {
    lowest_foot = min(lowest_foot, placement.place(pose.foot).y)
    lowest_knee = min(lowest_knee, placement.place(pose.knee).y)
  }

  lowest_pin = placement.place(poses[0].axle).y - millimeters(linkage.crank)
  lowest_allowed = lowest_foot + ground_clearance
  lowest_knee >= lowest_allowed
    and lowest_pin >= lowest_allowed
    and placement.place(poses[0].pivot).y >= lowest_allowed
}
