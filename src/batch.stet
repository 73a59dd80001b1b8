// Up to 32 candidates of one kind, laid out so that each takes a SIMD lane.
import ./fit { Candidate, Turn }
import ./linkage { Dimensions, Side }
import ./numbers { Lengths, are_in_family, holds_candidate, lengths_at, number_count, start_row }

pub const capacity = 32

// One number of each candidate.
pub type Row = [i32; capacity]
pub type Scores = [F32; capacity]

pub const zeros: Row = [0; capacity]
pub const zero_scores: Scores = [0.0; capacity]

type Lane = u32 where it < capacity
pub type Lanes = [Lane; capacity]

pub const first_lanes: Lanes = [0; capacity]

// numbers.stet says which row is which.
pub type Rows = [Row; number_count]

// The lanes from `size` on are spare.
pub type Batch {
  pub readonly knee_side: Side,
  pub readonly turn: Turn,
  pub readonly rows: Rows,
  pub readonly size: Size,
} where size <= capacity
  // Only a Batch can be scored, so only a Linkage is ever simulated.
  claim every lane in 0..@size { holds_candidate(@rows, lane) }

pub inline fn Batch.new(knee_side: Side, turn: Turn, rows: Rows, size: Size) -> Batch {
  require size <= capacity
  proved require every lane in 0..size { holds_candidate(rows, lane) }

  Batch { knee_side, turn, rows, size }
}

pub fn Batch.candidate(self, lane: Size) -> Candidate {
  require lane < @size
  claim never panics

  lengths = lengths_at(@rows, lane)
  proof unfold are_in_family(lengths)
  Lengths { frame, crank, coupler, rocker, foot_along, foot_across } = lengths
  dimensions = Dimensions {
    frame,
    crank,
    coupler,
    rocker,
    foot_along,
    foot_across,
    knee_side: @knee_side,
  }

  Candidate { linkage: dimensions, turn: @turn, start: @rows[start_row][lane] }
}

// The candidates in the first `size` of these lanes.
pub simd fn Batch.selection(self, lanes: Lanes, size: Size) -> Batch {
  require size <= capacity
  proved require every k in 0..size { lanes[k] < @size }
  claim result.size == size and result.knee_side == @knee_side and result.turn == @turn
  claim every k in 0..size { result.candidate(k) == @candidate(Int(lanes[k])) }

  var rows = [zeros; number_count]
  for i in 0..number_count { rows[i] = picked(@rows[i], lanes) }
  Batch(@knee_side, @turn, rows, size)
}

// The lookups are from a local copy, since that makes them shuffles.
pub inline fn picked<T: Plain>(row: [T; capacity], lanes: Lanes) -> [T; capacity] {
  claim every k in 0..capacity { identical(result[k], row[lanes[k]]) }

  var numbers = [row[0]; capacity], local = [row[0]; capacity]
  for k in 0..capacity { local[k] = row[k] }
  for k in 0..capacity { numbers[k] = local[Int(lanes[k])] }
  numbers
}
