// A candidate's seven numbers, as they're kept for SIMD: a row for each number, with a candidate in
// each lane. Only this module says which row is which.
import ./linkage { Dimensions, Linkage, longest_rod, shortest_coupler, shortest_rod, widest_leg }
import ./stride { mark_count }

// The lengths come first, so that code can loop over just those.
pub const frame_row = 0
pub const crank_row = 1
pub const coupler_row = 2
pub const rocker_row = 3
pub const foot_along_row = 4
pub const foot_across_row = 5
pub const length_count = 6

pub const start_row = 6
pub const number_count = 7

// One lane's lengths, which may or may not be a Linkage's.
pub data Lengths {
  frame: i32 = 0,
  crank: i32 = 0,
  coupler: i32 = 0,
  rocker: i32 = 0,
  foot_along: i32 = 0,
  foot_across: i32 = 0,
}

pub inline fn lengths_at<lanes, count>(rows: [[i32; lanes]; count], lane: Int) -> Lengths {
  require 0 <= lane < lanes, count >= length_count

  Lengths {
    frame: rows[frame_row][lane],
    crank: rows[crank_row][lane],
    coupler: rows[coupler_row][lane],
    rocker: rows[rocker_row][lane],
    foot_along: rows[foot_along_row][lane],
    foot_across: rows[foot_across_row][lane],
  }
}

pub inline fn set_lengths<lanes, count>(
  edit rows: [[i32; lanes]; count],
  lane: Int,
  lengths: Lengths,
) {
  require 0 <= lane < lanes, count >= length_count

  rows[frame_row][lane] = lengths.frame
  rows[crank_row][lane] = lengths.crank
  rows[coupler_row][lane] = lengths.coupler
  rows[rocker_row][lane] = lengths.rocker
  rows[foot_along_row][lane] = lengths.foot_along
  rows[foot_across_row][lane] = lengths.foot_across
}

pub spec fn holds_candidate<lanes>(rows: [[i32; lanes]; number_count], lane: Int) -> Bool {
  0 <= lane < lanes
    and are_in_family(lengths_at(rows, lane))
    and 0 <= rows[start_row][lane] < mark_count
}

// Whether these are the lengths of a Linkage, whose rules are the same for either knee side.
pub spec fn are_in_family(lengths: Lengths) -> Bool {
  opaque

  Lengths { frame, crank, coupler, rocker, foot_along, foot_across } = lengths
  shortest_rod <= frame <= longest_rod
    and shortest_rod <= crank <= longest_rod
    and shortest_rod <= coupler <= longest_rod
    and shortest_rod <= rocker <= longest_rod
    and -longest_rod <= foot_along <= longest_rod
    and -widest_leg <= foot_across <= widest_leg
    and Linkage.of(Dimensions {
      frame,
      crank,
      coupler,
      rocker,
      foot_along,
      foot_across,
      knee_side: :left,
    }) is not none
}

// Has no branch, so that it suits a lane. The arithmetic only wraps if a length is out of range.
pub inline fn is_linkage(lengths: Lengths) -> Bool {
  claim result == are_in_family(lengths)

  Lengths { frame, crank, coupler, rocker, foot_along: along, foot_across: across } = lengths
  is_in_range = (shortest_rod <= crank)
    & (crank < frame)
    & (frame <= longest_rod)
    & (shortest_coupler <= coupler <= longest_rod)
    & (shortest_rod <= rocker <= longest_rod)
    & (-longest_rod <= along <= longest_rod)
    & (-widest_leg <= across <= widest_leg)

  // The knee is most folded when the pin is nearest, and straightest when it's farthest.
  squares = square(coupler) +% square(rocker)
  excess = max(squares -% square(frame -% crank), square(frame +% crank) -% squares)
  turns_freely = 7 *% excess <= 12 *% (coupler *% rocker)

  to_foot = min(square(along), square(along -% coupler)) +% square(across)
  has_workable_leg = (coupler -% along <= longest_rod) & (to_foot >= shortest_rod * shortest_rod)
  is_in_range & turns_freely & has_workable_leg
}

inline fn square(number: i32) -> i32 { number *% number }
