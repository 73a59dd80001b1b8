// How much room a toy sweeps and how it stands on its legs, at any angle of its crank.
//
// Here the SIMD lanes hold one linkage's angles, since linkages need different numbers of them.
part measures/angles, measures/stance

import math { tau }
import ./body { Legs }
import ./fit
import ./floats { larger, smaller }
import ./linkage { Linkage }
import ./motion { Direction, crank_direction, millimeters }
import ./stride { Point }
import ./wood { Wood, wood_radius }

// With 16, the loop over the poses isn't vectorized.
const lanes = 8

type Row = [F32; lanes]

const zeros: Row = [0.0; lanes]

// The sweep is in millimeters. Only a toy with legs has a stance.
pub data Measures { width: F32, height: F32, stance: Stance? = none }

pub fn Measures.printed_width(self) -> Int { rounded_up(@width) }

pub fn Measures.printed_height(self) -> Int { rounded_up(@height) }

fn rounded_up(number: F64) -> Int {
  claim if number.abs() <= 1e9 { number <= F64(result) }

  number.ceil().to_int() else panic("a toy's size is finite")
}

// `tilt` is a placement's. The toy is built by the assembly steps, which round it.
pub fn Measures.new(linkage: Linkage, tilt: Point, legs: Legs?, wood: Wood) -> Measures {
  measure(linkage, crank_direction(F64(fit.printed_tilt(tilt)) / 3600.0), legs, wood)
}

simd fn measure(linkage: Linkage, tilt: Direction, legs: Legs?, wood: Wood) -> Measures {
  toy = Tilted { linkage, tilt, directions: directions_for(linkage) }
  var feet: Heights = [0.0; height_count]
  trace = Trace(toy, edit feet)
  border = 2.0 * (millimeters(wood_radius(wood)) + margin)
  Measures {
    width: trace.across.length() + border,
    height: trace.upward.length() + border,
    stance: if legs is some(count) {
      Stance(toy, feet, trace.knee_heights.lowest(), count)
    } else {
      none
    },
  }
}

// A tilted linkage with its axle at (0, 0), and the directions of its crank to measure it at.
data Tilted { linkage: Linkage, tilt: Direction, directions: [Direction] }

inline fn Tilted.pivot(self) -> Point { @tilt * millimeters(@linkage.frame) }

// A joint's height at each angle of a turn, and a row of the next.
type Heights = [F32; height_count]

const height_count = most_angles + lanes

// Where the joints go in one turn of the crank. `across` and `upward` take in all of them.
data Trace { across: Spans, upward: Spans, knee_heights: Spans }

// It also fills in the foot's heights, which are too many to return quickly.
inline fn Trace.new(toy: Tilted, edit feet: Heights) -> Trace {
  // The pin's circle holds the axle.
  (crank, pivot) = (millimeters(toy.linkage.crank), toy.pivot())
  var trace = Trace {
    across: Spans(min(-crank, pivot.x), max(crank, pivot.x)),
    upward: Spans(min(-crank, pivot.y), max(crank, pivot.y)),
    knee_heights: Spans.empty(),
  }

  for first in 0..toy.directions.size by lanes {
    group = toy.directions[first..first + lanes]
    var knee_x = zeros, knee_y = zeros, foot_x = zeros, foot_y = zeros
    for k in 0..lanes {
      pose = motion.pose(toy.linkage, group[k])
      (knee, foot) = (pose.knee.rotate(toy.tilt), pose.foot.rotate(toy.tilt))
      (knee_x[k], knee_y[k], foot_x[k], foot_y[k]) = (knee.x, knee.y, foot.x, foot.y)
    }

    trace.across.include(knee_x, foot_x)
    trace.upward.include(knee_y, foot_y)
    trace.knee_heights.include(knee_y, knee_y)
    feet[first..first + lanes].copy_from(foot_y)
  }

  feet.copy_items(0, toy.directions.size, lanes)
  trace
}

// The lowest and the highest value that each lane has met.
data Spans { low: Row, high: Row }

inline fn Spans.new(low: F32, high: F32) -> Spans {
  Spans { low: [low; lanes], high: [high; lanes] }
}

inline fn Spans.empty() -> Spans { Spans(F32.infinity(), -F32.infinity()) }

inline fn Spans.include(edit self, a: Row, b: Row) {
  for k in 0..lanes {
    @low[k] = smaller(@low[k], smaller(a[k], b[k]))
    @high[k] = larger(@high[k], larger(a[k], b[k]))
  }
}

inline fn Spans.lowest(self) -> F32 {
  var low = @low[0]
  for k in 1..lanes { low = smaller(low, @low[k]) }
  low
}

inline fn Spans.highest(self) -> F32 {
  var high = @high[0]
  for k in 1..lanes { high = larger(high, @high[k]) }
  high
}

inline fn Spans.length(self) -> F32 { @highest() - @lowest() }
