// Up to 32 candidates of one kind, laid out so that each takes a SIMD lane.
import ./fit { Candidate, Turn }
import ./linkage { Dimensions, Side, longest_rod, shortest_coupler, shortest_rod, widest_leg }

pub const capacity = 32
pub const number_count = 7
pub const start_row = number_count - 1

// One number of each candidate. The numbers are whole, and small enough for a float to hold
// exactly.
pub type Row = [F32; capacity]

pub const zeros: Row = [0.0; capacity]

type Lane = u32 where it < capacity
pub type Lanes = [Lane; capacity]

pub const first_lanes: Lanes = [0; capacity]

// The rows are the frame, crank, coupler, rocker, foot_along, foot_across and start, in that order.
// The lanes from `size` on are spare.
pub data Batch {
  knee_side: Side,
  turn: Turn,
  rows: [Row; number_count] = [zeros; number_count],
  size: Size = 0,
} where size <= capacity

// Panics unless the lane holds a Linkage, so nothing else can be shown or printed.
pub fn Batch.candidate(self, lane: Size) -> Candidate {
  require lane < @size

  [frame, crank, coupler, rocker, foot_along, foot_across, start] = @rows
  dimensions = Dimensions {
    frame: whole(frame[lane]),
    crank: whole(crank[lane]),
    coupler: whole(coupler[lane]),
    rocker: whole(rocker[lane]),
    foot_along: whole(foot_along[lane]),
    foot_across: whole(foot_across[lane]),
    knee_side: @knee_side,
  }

  Candidate { linkage: dimensions, turn: @turn, start: whole(start[lane]) }
}

fn whole(number: F32) -> Int {
  if number.to_int() is some(integer) and F32(integer) == number { return integer }
  panic("a candidate's numbers are whole")
}

// The candidates in the first `size` of these lanes.
pub simd fn Batch.selection(self, lanes: Lanes, size: Size) -> Batch {
  require size <= capacity

  var selection = Batch { knee_side: @knee_side, turn: @turn, size }
  for i in 0..number_count { selection.rows[i] = picked(@rows[i], lanes) }
  selection
}

// The lookups are from a local copy, since that makes them shuffles.
pub inline fn picked(row: Row, lanes: Lanes) -> Row {
  var numbers = zeros, local = zeros
  for k in 0..capacity { local[k] = row[k] }
  for k in 0..capacity { numbers[k] = local[Int(lanes[k])] }
  numbers
}

// Whether `Linkage.of` would accept these lengths, worked out with no branch so that it suits a
// lane. While they're in range, any number that's near a limit is under 2^24, and so is exact.
pub inline fn is_linkage(
  frame: F32,
  crank: F32,
  coupler: F32,
  rocker: F32,
  along: F32,
  across: F32,
) -> Bool {
  (shortest, longest) = (F32(shortest_rod), F32(longest_rod))
  is_in_range = (shortest <= crank)
    & (crank < frame)
    & (frame <= longest)
    & (F32(shortest_coupler) <= coupler)
    & (shortest <= rocker)
    & (rocker <= longest)
    & (across.abs() <= F32(widest_leg))

  // The knee is most folded when the pin is nearest, and straightest when it's farthest.
  (nearest, farthest) = (frame - crank, frame + crank)
  squares = coupler * coupler + rocker * rocker
  excess = larger(squares - nearest * nearest, farthest * farthest - squares)
  turns_freely = excess <= 6.0 * (2.0 * coupler * rocker - excess)  // 7 * excess could round.

  to_foot = smaller(along * along, (along - coupler) * (along - coupler)) + across * across
  has_workable_leg =
    (larger(coupler, along) - smaller(along, 0.0) <= longest) & (to_foot >= shortest * shortest)
  is_in_range & turns_freely & has_workable_leg
}

// These are quicker than `min` and `max`, which look for NaNs.
pub inline fn smaller(a: F32, b: F32) -> F32 {
  if a < b { a } else { b }
}

inline fn larger(a: F32, b: F32) -> F32 {
  if a > b { a } else { b }
}
