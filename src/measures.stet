// How much room a toy sweeps, at any angle of its crank.
//
// The knee and the foot are taken to move steadily from one sampled angle to the next. Each linkage
// gets enough angles that they never stray far from that, and a margin makes up for the rest. Here
// the SIMD lanes hold one linkage's angles, since linkages need different numbers of them.
import masks { Lane16 }
import math { tau }
import cpu/simd512
import ./batch { larger, smaller }
import ./fit
import ./layout { wood_radius }
import ./linkage { Linkage }
import ./motion { Direction, crank_direction, millimeters }
import ./stride { Point }

const lanes = 16

type Row = [F32; lanes]

// In millimeters. The margin is added at each end of a measure, and leaves 0.002 for rounding. So a
// measure is never understated, and is overstated by 0.02 at most.
const most_stray = 0.006
const margin = 0.008

// Each count of angles is a multiple of this, which the lanes and any number of legs divide.
const fewest_angles = 240
const most_angles = 8 * fewest_angles

const turns: List<List<Direction>> = List.filled_by(most_angles / fewest_angles, i => {
  count = (i + 1) * fewest_angles
  List.filled_by(count, step => crank_direction(F64(step) / F64(count)))
})

// In millimeters.
pub data Measures { width: F32, height: F32 }

pub fn Measures.printed_width(self) -> Int { rounded_up(@width) }

pub fn Measures.printed_height(self) -> Int { rounded_up(@height) }

fn rounded_up(number: F64) -> Int { number.ceil().to_int() else panic("a toy's size is finite") }

// `tilt` is a placement's. The toy is built by the assembly steps, which round it.
pub fn Measures.new(linkage: Linkage, tilt: Point) -> Measures {
  measure(linkage, crank_direction(F64(fit.printed_tilt(tilt)) / 3600.0))
}

simd fn measure(linkage: Linkage, tilt: Direction) -> Measures {
  simd512.enable()
  directions = turns[angles_needed(linkage) / fewest_angles - 1][..]

  // The pin's circle holds the axle.
  (crank, pivot) = (millimeters(linkage.crank), tilt * millimeters(linkage.frame))
  var across = Spans(min(-crank, pivot.x), max(crank, pivot.x))
  var upward = Spans(min(-crank, pivot.y), max(crank, pivot.y))
  for first in 0..directions.size by lanes {
    group = directions[first..first + lanes]
    for k in 0..lanes {
      pose = motion.pose(linkage, group[k])
      (knee, foot) = (pose.knee.rotate(tilt), pose.foot.rotate(tilt))
      across.include(k, knee.x)
      across.include(k, foot.x)
      upward.include(k, knee.y)
      upward.include(k, foot.y)
    }
  }

  border = 2.0 * (millimeters(wood_radius) + margin)
  Measures { width: across.length() + border, height: upward.length() + border }
}

// A point whose acceleration is at most A strays no more than A * h * h / 8 from a steady course
// between two angles that are h apart.
fn angles_needed(linkage: Linkage) -> Int {
  rounded_up(tau * (most_acceleration(linkage) / (8.0 * most_stray)).sqrt()).round_up(fewest_angles)
}

// Of the knee's angle, by `linkage.knee_stays_bent`.
const least_sine = 0.515

// A limit for the knee and the foot, in millimeters per radian squared.
//
// As vectors, crank + coupler = frame + rocker. Differentiating that, and taking the parts along
// the rocker and along the coupler, limits how fast each of them turns. Differentiating it again,
// and taking the part along the rocker, limits how fast the coupler's rate changes.
fn most_acceleration(linkage: Linkage) -> F64 {
  (crank, coupler, rocker) = (F64(linkage.crank), F64(linkage.coupler), F64(linkage.rocker))
  leg_rate = crank / (coupler * least_sine)
  rocker_rate = crank / (rocker * least_sine)
  inward = leg_rate * leg_rate
  sideways = leg_rate * (1.0 + (leg_rate + rocker_rate) / least_sine)
  arm = max(coupler, F64(linkage.pin_to_foot_squared()).sqrt())
  (crank + arm * (inward * inward + sideways * sideways).sqrt()) / 10.0
}

// The lowest and the highest value that each lane has met.
data Spans { low: Row, high: Row }

inline fn Spans.new(low: F32, high: F32) -> Spans {
  Spans { low: [low; lanes], high: [high; lanes] }
}

inline fn Spans.include(edit self, lane: Lane16, value: F32) {
  @low[lane] = smaller(@low[lane], value)
  @high[lane] = larger(@high[lane], value)
}

inline fn Spans.length(self) -> F32 {
  var low = @low[0], high = @high[0]
  for k in 1..lanes {
    (low, high) = (smaller(low, @low[k]), larger(high, @high[k]))
  }

  high - low
}
