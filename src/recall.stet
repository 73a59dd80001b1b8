// Remembers the scores of a pool's recent children. Once a pool has drawn together, it breeds the
// same few candidates over and over.
part proofs/recall

import masks
import ./batch { Batch, Row, Scores, capacity }
import ./fit { Candidate, Turn }
import ./goal { Goal, score_of }
import ./judge { Judge }
import ./linkage { Side }
import ./numbers {
  coupler_row, crank_row, foot_across_row, foot_along_row, frame_row, rocker_row, start_row,
}

const slot_bits = 9
const slot_count = 1 << slot_bits

type Slot = u32 where it < slot_count

// The key is all of a candidate's numbers, and is never 0, so an empty entry matches nothing.
data Entry { rods: u64 = 0, rest: u64 = 0, score: F32 = 0.0 }

data Keys { rods: [u64; capacity], rest: [u64; capacity], slots: [Slot; capacity] }

// It's for one kind of candidate and one goal. A new entry replaces whatever was in its slot.
pub type Recall { entries: List<Entry> = [] }

spec fn pair(high: Int, low: Int) -> Int { (high + 2048) * 4096 + (low + 2048) }

spec fn is_key_of(rods: u64, rest: u64, candidate: Candidate) -> Bool {
  lengths = candidate.linkage
  rods == pair(lengths.frame, lengths.crank) * (1 << 32) + pair(lengths.coupler, lengths.rocker)
    and rest == pair(lengths.foot_along, lengths.foot_across) * (1 << 32) + pair(0, candidate.start)
}

// Any candidate of this kind that matches the entry really has its score.
spec fn Entry.is_right(self, knee_side: Side, turn: Turn, goal: Goal) -> Bool {
  every candidate: Candidate {
    if candidate.linkage.knee_side == knee_side
        and candidate.turn == turn
        and is_key_of(@rods, @rest, candidate) {
      identical(@score, goal.score(candidate))
    }
  }
}

pub spec fn Recall.is_right(self, knee_side: Side, turn: Turn, goal: Goal) -> Bool {
  every entry in @entries { entry.is_right(knee_side, turn, goal) }
}

pub fn Recall.new() -> Recall { Recall {} }

// Sets the score of each lane that has its bit in `wanted`, and has the judge score only those that
// aren't remembered.
pub fn Recall.fill_in(
  edit self,
  candidates: Batch,
  wanted: u32,
  edit scores: Scores,
  edit judge: Judge,
) {
  proved require candidates.size == capacity
  proved require @is_right(candidates.knee_side, candidates.turn, judge.goal)
  claim identical(judge.goal, old judge.goal)
  claim @is_right(candidates.knee_side, candidates.turn, judge.goal)
  claim score_of(judge.allowed) <= score_of(old judge.allowed)
  claim every Judge.scores(_, scored) returned _ { judge.goal.is_closest(judge.allowed, scored) }

  // A score that's recalled is the one that the plain version would work out.
  claim every lane in 0..capacity {
    identical(
      scores[lane],
      if has_bit(u64(wanted), lane) {
        judge.goal.score(candidates.candidate(lane))
      } else {
        (old scores)[lane]
      },
    )
  }

  if @entries.is_empty() { @entries = List.filled(slot_count, Entry {}) }
  edit entries = @entries[..slot_count]
  keys = Keys(candidates)

  var unknown = batch.first_lanes, count = 0, left = u64(wanted)
  spec var from = 0
  while left != 0 {
    invariant every k in 0..64 { has_bit(left, k) == (k >= from and has_bit(u64(wanted), k)) }
    invariant every i in 0..count { has_bit(u64(wanted), Int(unknown[i])) }
    invariant every k in 0..capacity {
      if k < from and has_bit(u64(wanted), k) {
        identical(scores[k], judge.goal.score(candidates.candidate(k)))
          or any i in 0..count { unknown[i] == k }
      } else {
        identical(scores[k], (old scores)[k])
      }
    }

    lane = masks.first_set_bit(left)
    spec from = lane + 1
    left = masks.clear_first_set_bit(left)
    entry = entries[keys.slots[lane]]
    scores[lane] = entry.score
    unknown[count] = u32(lane)
    count += Int((entry.rods != keys.rods[lane]) | (entry.rest != keys.rest[lane]))
  }

  if count == 0 { return }

  found = judge.scores(candidates.selection(unknown, count))
  for i, lane in unknown[..count] {
    invariant every k in 0..capacity {
      if has_bit(u64(wanted), k) {
        identical(scores[k], judge.goal.score(candidates.candidate(k)))
          or any j in i..count { unknown[j] == k }
      } else {
        identical(scores[k], (old scores)[k])
      }
    }

    scores[lane] = found[i]
    entries[keys.slots[lane]] = Entry {
      rods: keys.rods[lane],
      rest: keys.rest[lane],
      score: found[i],
    }

    proof entry_is_right(entries[keys.slots[lane]], candidates.candidate(Int(lane)), judge.goal)
  }
}

simd fn Keys.new(candidates: Batch) -> Keys {
  claim every k in 0..candidates.size {
    is_key_of(result.rods[k], result.rest[k], candidates.candidate(k))
  }

  rows = candidates.rows
  (a, b) = (pairs(rows[frame_row], rows[crank_row]), pairs(rows[coupler_row], rows[rocker_row]))
  (c, d) = (pairs(rows[foot_along_row], rows[foot_across_row]), pairs(batch.zeros, rows[start_row]))
  var slots: [Slot; capacity] = [0; capacity]
  for k in 0..capacity {
    mixed = (a[k] *% 0x9e37_79b1)
      +% (b[k] *% 0x85eb_ca77)
      +% (c[k] *% 0xc2b2_ae3d)
      +% (d[k] *% 0x27d4_eb2f)
    slots[k] = mixed >> (32 - slot_bits)
  }

  Keys { rods: joined(a, b), rest: joined(c, d), slots }
}

// Packs two numbers from -2048 to 2047, as all of a candidate's are.
inline fn pairs(high: Row, low: Row) -> [u32; capacity] {
  claim every k in 0..capacity {
    if -2048 <= high[k] < 2048 and -2048 <= low[k] < 2048 { result[k] == pair(high[k], low[k]) }
  }

  var packed = [u32(0); capacity]
  for k in 0..capacity {
    packed[k] = u32.wrap((high[k] +% 2048) *% 4096 +% (low[k] +% 2048))
  }

  packed
}

inline fn joined(high: [u32; capacity], low: [u32; capacity]) -> [u64; capacity] {
  claim every k in 0..capacity { result[k] == high[k] * (1 << 32) + low[k] }

  var words = [u64(0); capacity]
  for k in 0..capacity { words[k] = (u64(high[k]) << 32) | u64(low[k]) }
  words
}
