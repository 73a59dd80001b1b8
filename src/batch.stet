// Up to 32 candidates of one kind, laid out so that each takes a SIMD lane.
import ./fit { Candidate, Turn }
import ./linkage {
  Dimensions, Linkage, Side, longest_rod, shortest_coupler, shortest_rod, widest_leg,
}
import ./stride { mark_count }

pub const capacity = 32
pub const number_count = 7
pub const start_row = number_count - 1

// One number of each candidate.
pub type Row = [i32; capacity]
pub type Scores = [F32; capacity]

pub const zeros: Row = [0; capacity]
pub const zero_scores: Scores = [0.0; capacity]

type Lane = u32 where it < capacity
pub type Lanes = [Lane; capacity]

pub const first_lanes: Lanes = [0; capacity]

// The frame, crank, coupler, rocker, foot_along, foot_across and start, in that order.
pub type Rows = [Row; number_count]

// The lanes from `size` on are spare.
pub type Batch {
  pub readonly knee_side: Side,
  pub readonly turn: Turn,
  pub readonly rows: Rows,
  pub readonly size: Size,
} where size <= capacity
  // Only a Batch can be scored, so only a Linkage is ever simulated.
  claim every lane in 0..@size { holds_candidate(@rows, lane) }

pub spec fn holds_candidate(rows: Rows, lane: Int) -> Bool {
  0 <= lane < capacity
    and make_linkage(
      rows[0][lane],
      rows[1][lane],
      rows[2][lane],
      rows[3][lane],
      rows[4][lane],
      rows[5][lane],
    )
    and 0 <= rows[start_row][lane] < mark_count
}

pub inline fn Batch.new(knee_side: Side, turn: Turn, rows: Rows, size: Size) -> Batch {
  require size <= capacity
  proved require every lane in 0..size { holds_candidate(rows, lane) }

  Batch { knee_side, turn, rows, size }
}

pub fn Batch.candidate(self, lane: Size) -> Candidate {
  require lane < @size
  claim never panics

  proof unfold make_linkage(
    @rows[0][lane],
    @rows[1][lane],
    @rows[2][lane],
    @rows[3][lane],
    @rows[4][lane],
    @rows[5][lane],
  )
  [frame, crank, coupler, rocker, foot_along, foot_across, start] = @rows
  dimensions = Dimensions {
    frame: frame[lane],
    crank: crank[lane],
    coupler: coupler[lane],
    rocker: rocker[lane],
    foot_along: foot_along[lane],
    foot_across: foot_across[lane],
    knee_side: @knee_side,
  }

  Candidate { linkage: dimensions, turn: @turn, start: start[lane] }
}

// The candidates in the first `size` of these lanes.
pub simd fn Batch.selection(self, lanes: Lanes, size: Size) -> Batch {
  require size <= capacity
  proved require every k in 0..size { lanes[k] < @size }
  claim result.size == size and result.knee_side == @knee_side and result.turn == @turn
  claim every k in 0..size { result.candidate(k) == @candidate(Int(lanes[k])) }

  var rows = [zeros; number_count]
  for i in 0..number_count { rows[i] = picked(@rows[i], lanes) }
  Batch(@knee_side, @turn, rows, size)
}

// The lookups are from a local copy, since that makes them shuffles.
pub inline fn picked<T: Plain>(row: [T; capacity], lanes: Lanes) -> [T; capacity] {
  claim every k in 0..capacity { identical(result[k], row[lanes[k]]) }

  var numbers = [row[0]; capacity], local = [row[0]; capacity]
  for k in 0..capacity { local[k] = row[k] }
  for k in 0..capacity { numbers[k] = local[Int(lanes[k])] }
  numbers
}

// Whether these are the lengths of a Linkage, whose rules are the same for either knee side.
pub spec fn make_linkage(
  frame: Int,
  crank: Int,
  coupler: Int,
  rocker: Int,
  along: Int,
  across: Int,
) -> Bool {
  opaque

  shortest_rod <= frame <= longest_rod
    and shortest_rod <= crank <= longest_rod
    and shortest_rod <= coupler <= longest_rod
    and shortest_rod <= rocker <= longest_rod
    and -longest_rod <= along <= longest_rod
    and -widest_leg <= across <= widest_leg
    and Linkage.of(Dimensions {
      frame,
      crank,
      coupler,
      rocker,
      foot_along: along,
      foot_across: across,
      knee_side: :left,
    }) is not none
}

// Has no branch, so that it suits a lane. The arithmetic only wraps if a length is out of range.
pub inline fn is_linkage(
  frame: i32,
  crank: i32,
  coupler: i32,
  rocker: i32,
  along: i32,
  across: i32,
) -> Bool {
  claim result == make_linkage(frame, crank, coupler, rocker, along, across)

  is_in_range = (shortest_rod <= crank)
    & (crank < frame)
    & (frame <= longest_rod)
    & (shortest_coupler <= coupler <= longest_rod)
    & (shortest_rod <= rocker <= longest_rod)
    & (-longest_rod <= along <= longest_rod)
    & (-widest_leg <= across <= widest_leg)

  // The knee is most folded when the pin is nearest, and straightest when it's farthest.
  squares = square(coupler) +% square(rocker)
  excess = max(squares -% square(frame -% crank), square(frame +% crank) -% squares)
  turns_freely = 7 *% excess <= 12 *% (coupler *% rocker)

  to_foot = min(square(along), square(along -% coupler)) +% square(across)
  has_workable_leg = (coupler -% along <= longest_rod) & (to_foot >= shortest_rod * shortest_rod)
  is_in_range & turns_freely & has_workable_leg
}

inline fn square(number: i32) -> i32 { number *% number }
