// How much room a toy sweeps, how far its body bobs and how near it comes to the ground, at any
// angle of its crank.
//
// The joints are taken to move steadily from one sampled angle to the next. Each linkage gets
// enough angles that they never stray far from that, and a margin makes up for the rest. Here the
// SIMD lanes hold one linkage's angles, since linkages need different numbers of them.
import math { tau }
import ./body { Legs }
import ./fit
import ./floats { larger, smaller }
import ./linkage { Linkage }
import ./motion { Direction, crank_direction, millimeters }
import ./stride { Point }
import ./wood { Wood, wood_radius }

// With 16, the loop over the poses isn't vectorized.
const lanes = 8

type Row = [F32; lanes]

const zeros: Row = [0.0; lanes]

// In millimeters. The margin is added at each end of a measure, and leaves 0.002 for rounding, so a
// measure is never understated. Where two feet cross, straying can add to the bob too. So a measure
// is overstated by at most two margins, two roundings and one stray, which make 0.02.
const most_stray = 0.004
const margin = 0.006

// Each count of angles is a multiple of this, which the lanes and any number of legs divide.
const fewest_angles = 240

// No rod is shorter than the crank, so `most_acceleration` is under 3,500, which needs 2,080
// angles.
const most_angles = 9 * fewest_angles

// The axle's height at each angle of a turn, and a row of the next.
const axle_heights: [F32; most_angles + lanes] = [0.0; most_angles + lanes]

const turns: List<List<Direction>> = List.filled_by(most_angles / fewest_angles, i => {
  count = (i + 1) * fewest_angles
  List.filled_by(count, step => crank_direction(F64(step) / F64(count)))
})

// On legs, a toy stands on its feet if every other joint stays this many millimeters above
// whichever foot is lowest at that moment. The rule on dragging, in fit.stet, holds as well.
pub const least_standing_clearance = 5.0

// In millimeters. Only a toy with legs has a bob and a clearance.
//
// The clearance is the least height of an axle, pivot, pin or knee above the foot that's lowest at
// that moment, or `least_standing_clearance` if that's less. It's never overstated. The joint and
// the foot each have a margin, a rounding and a stray, so it's understated by 0.024 at most.
pub data Measures { width: F32, height: F32, bob: F32? = none, capped_clearance: F32? = none }

pub fn Measures.stands_on_feet(self) -> Bool {
  @capped_clearance is some(height) and height >= least_standing_clearance
}

pub fn Measures.printed_width(self) -> Int { rounded_up(@width) }

pub fn Measures.printed_height(self) -> Int { rounded_up(@height) }

// In tenths of a millimeter.
pub fn Measures.printed_bob(self) -> Int? { rounded_up(10.0 * F64(try @bob)) }

fn rounded_up(number: F64) -> Int {
  claim if number.abs() <= 1e9 { number <= F64(result) }

  number.ceil().to_int() else panic("a toy's size is finite")
}

// `tilt` is a placement's. The toy is built by the assembly steps, which round it.
pub fn Measures.new(linkage: Linkage, tilt: Point, legs: Legs?, wood: Wood) -> Measures {
  measure(linkage, crank_direction(F64(fit.printed_tilt(tilt)) / 3600.0), legs, wood)
}

simd fn measure(linkage: Linkage, tilt: Direction, legs: Legs?, wood: Wood) -> Measures {
  directions = turns[angles_needed(linkage) / fewest_angles - 1][..]

  // The pin's circle holds the axle.
  (crank, pivot) = (millimeters(linkage.crank), tilt * millimeters(linkage.frame))
  var across = Spans(min(-crank, pivot.x), max(crank, pivot.x))
  var upward = Spans(min(-crank, pivot.y), max(crank, pivot.y))
  var foot_heights = [F32(0); most_angles + lanes], knees = Spans(F32.infinity(), -F32.infinity())
  for first in 0..directions.size by lanes {
    group = directions[first..first + lanes]
    var knee_x = zeros, knee_y = zeros, foot_x = zeros, foot_y = zeros
    for k in 0..lanes {
      pose = motion.pose(linkage, group[k])
      (knee, foot) = (pose.knee.rotate(tilt), pose.foot.rotate(tilt))
      (knee_x[k], knee_y[k], foot_x[k], foot_y[k]) = (knee.x, knee.y, foot.x, foot.y)
    }

    across.include(knee_x, foot_x)
    upward.include(knee_y, foot_y)
    knees.include(knee_y, knee_y)
    foot_heights[first..first + lanes].copy_from(foot_y)
  }

  border = 2.0 * (millimeters(wood_radius(wood)) + margin)
  sweep = Measures { width: across.length() + border, height: upward.length() + border }
  count = legs else return sweep

  foot_heights.copy_items(0, directions.size, lanes)
  feet = foot_heights[..directions.size + lanes]
  ground = ground_from(axle_heights, feet, count)

  // Most toys' pins and knees never come near the ground's highest, and needn't be followed.
  // Nor need the axle, since some leg's pin is always as low.
  is_low = min(-crank, knees.lowest()) - ground.highest() < least_standing_clearance + 2.0 * margin
  moving = if is_low {
    moving_clearance(linkage, tilt, directions, feet, count)
  } else {
    F32.infinity()
  }

  clearance = min(pivot.y - ground.highest(), moving) - 2.0 * margin
  Measures {
    ..sweep,
    bob: ground.length() + 2.0 * margin,
    capped_clearance: min(clearance, least_standing_clearance),
  }
}

// The least height of any leg's pin or knee above the lowest foot.
inline fn moving_clearance(
  linkage: Linkage,
  tilt: Direction,
  directions: [Direction],
  feet: [F32],
  legs: Legs,
) -> F32 {
  var pins = [F32(0); most_angles + lanes], knees = [F32(0); most_angles + lanes]
  for i, direction in directions {
    pose = motion.pose(linkage, direction)
    (pins[i], knees[i]) = (pose.pin.rotate(tilt).y, pose.knee.rotate(tilt).y)
  }

  pins.copy_items(0, directions.size, lanes)
  knees.copy_items(0, directions.size, lanes)
  var least = F32.infinity()
  for leg in 0..legs {
    first = leg * (directions.size / legs)
    least = min(least, -ground_from(pins[first..], feet, legs).highest())
    least = min(least, -ground_from(knees[first..], feet, legs).highest())
  }

  least
}

// The heights of the lowest foot, measured from a joint, until the next leg is where the first one
// began. `feet` has one foot's height through a turn, and a row of the next turn.
//
// The lowest foot is usually highest between two angles, as one foot takes over from another. Among
// feet that move steadily, some two of them settle that height.
inline fn ground_from(joint: [F32], feet: [F32], legs: Legs) -> Spans {
  apart = (feet.size - lanes) / legs
  var ground = Spans(F32.infinity(), -F32.infinity())
  for first in 0..apart by lanes {
    base = joint[first..][..lanes + 1]
    var low = [F32.infinity(); lanes], high = [F32.infinity(); lanes]
    for leg in 1..legs {
      for other in 0..leg {
        a = feet[first + leg * apart..][..lanes + 1]
        b = feet[first + other * apart..][..lanes + 1]
        for k in 0..lanes {
          (a_from, a_to) = (a[k] - base[k], a[k + 1] - base[k + 1])
          (b_from, b_to) = (b[k] - base[k], b[k + 1] - base[k + 1])
          low[k] = smaller(low[k], smaller(a_from, b_from))
          high[k] = smaller(high[k], peak_of_lower(a_from, a_to, b_from, b_to))
        }
      }
    }

    ground.include(low, high)
  }

  ground
}

// The highest that the lower of two feet gets, as each moves steadily from one height to another.
inline fn peak_of_lower(a_from: F32, a_to: F32, b_from: F32, b_to: F32) -> F32 {
  at_ends = larger(smaller(a_from, b_from), smaller(a_to, b_to))
  (gap_from, gap_to) = (a_from - b_from, a_to - b_to)
  level = a_from + (a_to - a_from) * (gap_from / (gap_from - gap_to))
  if gap_from * gap_to < 0.0 { larger(at_ends, level) } else { at_ends }
}

// A point whose acceleration is at most A strays no more than A * h * h / 8 from a steady course
// between two angles that are h apart.
fn angles_needed(linkage: Linkage) -> Int {
  rounded_up(tau * (most_acceleration(linkage) / (8.0 * most_stray)).sqrt()).round_up(fewest_angles)
}

// Of the knee's angle, by `linkage.knee_stays_bent`.
const least_sine = 0.515

// A limit for the knee and the foot, in millimeters per radian squared.
//
// As vectors, crank + coupler = frame + rocker. Differentiating that, and taking the parts along
// the rocker and along the coupler, limits how fast each of them turns. Differentiating it again,
// and taking the part along the rocker, limits how fast the coupler's rate changes.
fn most_acceleration(linkage: Linkage) -> F64 {
  (crank, coupler, rocker) = (F64(linkage.crank), F64(linkage.coupler), F64(linkage.rocker))
  leg_rate = crank / (coupler * least_sine)
  rocker_rate = crank / (rocker * least_sine)
  inward = leg_rate * leg_rate
  sideways = leg_rate * (1.0 + (leg_rate + rocker_rate) / least_sine)
  arm = max(coupler, F64(linkage.pin_to_foot_squared()).sqrt())
  (crank + arm * (inward * inward + sideways * sideways).sqrt()) / 10.0
}

// The lowest and the highest value that each lane has met.
data Spans { low: Row, high: Row }

inline fn Spans.new(low: F32, high: F32) -> Spans {
  Spans { low: [low; lanes], high: [high; lanes] }
}

inline fn Spans.include(edit self, a: Row, b: Row) {
  for k in 0..lanes {
    @low[k] = smaller(@low[k], smaller(a[k], b[k]))
    @high[k] = larger(@high[k], larger(a[k], b[k]))
  }
}

inline fn Spans.lowest(self) -> F32 {
  var low = @low[0]
  for k in 1..lanes { low = smaller(low, @low[k]) }
  low
}

inline fn Spans.highest(self) -> F32 {
  var high = @high[0]
  for k in 1..lanes { high = larger(high, @high[k]) }
  high
}

inline fn Spans.length(self) -> F32 { @highest() - @lowest() }
