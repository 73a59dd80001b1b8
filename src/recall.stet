// Remembers the scores of a pool's recent children. Once a pool has drawn together, it breeds the
// same few candidates over and over.
import masks
import ./batch { Batch, Row, Scores, capacity }
import ./scoring { Judge }

const slot_bits = 9
const slot_count = 1 << slot_bits

type Slot = u32 where it < slot_count

// The key is all of a candidate's numbers, and is never 0, so an empty entry matches nothing.
data Entry { rods: u64 = 0, rest: u64 = 0, score: F32 = 0.0 }

data Keys { rods: [u64; capacity], rest: [u64; capacity], slots: [Slot; capacity] }

// It's for one kind of candidate and one stride. A new entry replaces whatever was in its slot.
pub type Recall { entries: List<Entry> = [] }

pub fn Recall.new() -> Recall { Recall {} }

// Sets the score of each lane that has its bit in `wanted`, and has the judge score only those that
// aren't remembered.
pub fn Recall.fill_in(
  edit self,
  candidates: Batch,
  wanted: u32,
  edit scores: Scores,
  edit judge: Judge,
) {
  proved require candidates.size == capacity

  if @entries.is_empty() { @entries = List.filled(slot_count, Entry {}) }
  edit entries = @entries[..slot_count]
  keys = Keys(candidates)

  var unknown = batch.first_lanes, count = 0, left = u64(wanted)
  while left != 0 {
    lane = masks.first_set_bit(left)
    left = masks.clear_first_set_bit(left)
    entry = entries[keys.slots[lane]]
    scores[lane] = entry.score
    unknown[count] = u32(lane)
    count += Int((entry.rods != keys.rods[lane]) | (entry.rest != keys.rest[lane]))
  }

  if count == 0 { return }

  found = judge.scores(candidates.selection(unknown, count))
  for i, lane in unknown[..count] {
    scores[lane] = found[i]
    entries[keys.slots[lane]] = Entry {
      rods: keys.rods[lane],
      rest: keys.rest[lane],
      score: found[i],
    }
  }
}

simd fn Keys.new(candidates: Batch) -> Keys {
  [frame, crank, coupler, rocker, along, across, start] = candidates.rows
  (a, b) = (pairs(frame, crank), pairs(coupler, rocker))
  (c, d) = (pairs(along, across), pairs(batch.zeros, start))
  var slots: [Slot; capacity] = [0; capacity]
  for k in 0..capacity {
    mixed = (a[k] *% 0x9e37_79b1)
      +% (b[k] *% 0x85eb_ca77)
      +% (c[k] *% 0xc2b2_ae3d)
      +% (d[k] *% 0x27d4_eb2f)
    slots[k] = mixed >> (32 - slot_bits)
  }

  Keys { rods: joined(a, b), rest: joined(c, d), slots }
}

// Packs two numbers from -2048 to 2047, as all of a candidate's are.
inline fn pairs(high: Row, low: Row) -> [u32; capacity] {
  var packed = [u32(0); capacity]
  for k in 0..capacity {
    packed[k] = u32.wrap((high[k] +% 2048) *% 4096 +% (low[k] +% 2048))
  }

  packed
}

inline fn joined(high: [u32; capacity], low: [u32; capacity]) -> [u64; capacity] {
  var words = [u64(0); capacity]
  for k in 0..capacity { words[k] = (u64(high[k]) << 32) | u64(low[k]) }
  words
}
