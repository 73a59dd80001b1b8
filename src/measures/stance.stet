// How a toy stands on its legs: how far its body bobs, and whether only its feet touch the ground.
part of measures

// On legs, a toy stands on its feet if every other joint stays this many millimeters above
// whichever foot is lowest at that moment. The rule on dragging, in fit.stet, holds as well.
pub const least_standing_clearance = 5.0

// In millimeters.
//
// The clearance is the least height of an axle, pivot, pin or knee above the foot that's lowest at
// that moment. It's capped at `least_standing_clearance`, since finding out how much more a toy has
// is slow. It's never overstated. The joint and the foot each have a margin, a rounding and a
// stray, so it's understated by 0.024 at most.
pub data Stance { bob: F32, capped_clearance: F32 }

pub fn Stance.is_on_feet(self) -> Bool { @capped_clearance >= least_standing_clearance }

// In tenths of a millimeter.
pub fn Stance.printed_bob(self) -> Int { rounded_up(10.0 * F64(@bob)) }

inline fn Stance.new(toy: Tilted, feet: [F32], lowest_knee: F32, legs: Legs) -> Stance {
  ground = ground_below_axle(feet, toy.directions.size / legs, legs)
  Stance {
    bob: ground.length() + 2.0 * margin,
    capped_clearance: capped_clearance(toy, feet, lowest_knee, ground.highest(), legs),
  }
}

inline fn capped_clearance(
  toy: Tilted,
  feet: [F32],
  lowest_knee: F32,
  highest_ground: F32,
  legs: Legs,
) -> F32 {
  // Most toys' pins and knees never come near the ground's highest, and needn't be followed.
  // Nor need the axle, since some leg's pin is always as low.
  lowest = min(-millimeters(toy.linkage.crank), lowest_knee)
  is_low = lowest - highest_ground < least_standing_clearance + 2.0 * margin
  moving = if is_low { moving_clearance(toy, feet, legs) } else { F32.infinity() }
  min(min(toy.pivot().y - highest_ground, moving) - 2.0 * margin, least_standing_clearance)
}

// The least height of any leg's pin or knee above the lowest foot.
inline fn moving_clearance(toy: Tilted, feet: [F32], legs: Legs) -> F32 {
  var pins: Heights = [0.0; height_count], knees: Heights = [0.0; height_count]
  for i, direction in toy.directions {
    pose = motion.pose(toy.linkage, direction)
    (pins[i], knees[i]) = (pose.pin.rotate(toy.tilt).y, pose.knee.rotate(toy.tilt).y)
  }

  pins.copy_items(0, toy.directions.size, lanes)
  knees.copy_items(0, toy.directions.size, lanes)
  apart = toy.directions.size / legs
  var least = F32.infinity()
  for leg in 0..legs {
    least = min(least, -ground_below_joint(pins[leg * apart..], feet, apart, legs).highest())
    least = min(least, -ground_below_joint(knees[leg * apart..], feet, apart, legs).highest())
  }

  least
}

// The ground is wherever the lowest foot is. These two give its heights until each leg is where the
// next one began, which is `apart` angles on.
inline fn ground_below_axle(feet: [F32], apart: Int, legs: Legs) -> Spans {
  lowest_foot(apart, legs, (leg, first) => Moves(feet, leg * apart + first))
}

inline fn ground_below_joint(joint: [F32], feet: [F32], apart: Int, legs: Legs) -> Spans {
  lowest_foot(
    apart,
    legs,
    (leg, first) => Moves(feet, leg * apart + first).seen_from(Moves(joint, first)),
  )
}

// A joint's heights at a row of angles, and at the angle after each.
data Moves { from: Row, to: Row }

inline fn Moves.new(heights: [F32], first: Int) -> Moves {
  row = heights[first..][..lanes + 1]
  var moves = Moves { from: zeros, to: zeros }
  for k in 0..lanes { (moves.from[k], moves.to[k]) = (row[k], row[k + 1]) }
  moves
}

inline fn Moves.seen_from(self, other: Moves) -> Moves {
  var moves = Moves { from: zeros, to: zeros }
  for k in 0..lanes {
    (moves.from[k], moves.to[k]) = (@from[k] - other.from[k], @to[k] - other.to[k])
  }

  moves
}

// `foot` is given a leg and the first angle of a row.
//
// The lowest foot is usually highest between two angles, as one foot takes over from another. Among
// feet that move steadily, some two of them settle that height.
inline fn lowest_foot(angles: Int, legs: Legs, foot: fn(Int, Int) -> Moves) -> Spans {
  var heights = Spans.empty()
  for first in 0..angles by lanes {
    var low = [F32.infinity(); lanes], high = [F32.infinity(); lanes]
    for leg in 1..legs {
      for other in 0..leg {
        (a, b) = (foot(leg, first), foot(other, first))
        for k in 0..lanes {
          low[k] = smaller(low[k], smaller(a.from[k], b.from[k]))
          high[k] = smaller(high[k], peak_of_lower(a.from[k], a.to[k], b.from[k], b.to[k]))
        }
      }
    }

    heights.include(low, high)
  }

  heights
}

// The highest that the lower of two feet gets, as each moves steadily from one height to another.
inline fn peak_of_lower(a_from: F32, a_to: F32, b_from: F32, b_to: F32) -> F32 {
  at_ends = larger(smaller(a_from, b_from), smaller(a_to, b_to))
  (gap_from, gap_to) = (a_from - b_from, a_to - b_to)
  level = a_from + (a_to - a_from) * (gap_from / (gap_from - gap_to))
  if gap_from * gap_to < 0.0 { larger(at_ends, level) } else { at_ends }
}
