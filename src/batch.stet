// Up to 32 candidates of one kind, laid out so that each takes a SIMD lane.
import ./fit { Candidate, Turn }
import ./linkage { Dimensions, Side }

pub const capacity = 32
pub const number_count = 7

// One number of each candidate. The numbers are whole, and small enough for a float to hold
// exactly.
pub type Row = [F32; capacity]

pub const zeros: Row = [0.0; capacity]

// The rows are the frame, crank, coupler, rocker, foot_along, foot_across and start, in that order.
// The lanes from `size` on are spare.
pub data Batch {
  knee_side: Side,
  turn: Turn,
  rows: [Row; number_count] = [zeros; number_count],
  size: Size = 0,
} where size <= capacity

pub fn Batch.of(candidates: [Candidate]) -> Batch {
  require 0 < candidates.size <= capacity

  var batch = Batch { knee_side: candidates[0].linkage.knee_side, turn: candidates[0].turn }
  for Candidate { linkage, turn, start } in candidates {
    if linkage.knee_side != batch.knee_side or turn != batch.turn {
      panic("a batch has one kind of candidate")
    }

    Dimensions { frame, crank, coupler, rocker, foot_along, foot_across, .. } = linkage
    for i, number in [frame, crank, coupler, rocker, foot_along, foot_across, start] {
      batch.rows[i][batch.size] = F32(number)
    }

    batch.size += 1
  }

  batch
}

// Panics unless the lane holds a Linkage, so nothing else can be shown or printed.
pub fn Batch.candidate(self, lane: Size) -> Candidate {
  require lane < @size

  [frame, crank, coupler, rocker, foot_along, foot_across, start] = @rows
  dimensions = Dimensions {
    frame: whole(frame[lane]),
    crank: whole(crank[lane]),
    coupler: whole(coupler[lane]),
    rocker: whole(rocker[lane]),
    foot_along: whole(foot_along[lane]),
    foot_across: whole(foot_across[lane]),
    knee_side: @knee_side,
  }

  Candidate { linkage: dimensions, turn: @turn, start: whole(start[lane]) }
}

fn whole(number: F32) -> Int {
  if number.to_int() is some(integer) and F32(integer) == number { return integer }
  panic("a candidate's numbers are whole")
}
