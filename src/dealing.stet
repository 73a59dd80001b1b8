// Deals random candidates to 16 pools at once, with each pool's random numbers in a SIMD lane.
//
// A pool draws six lengths until they make a linkage, which takes 18 tries on average, and then a
// starting mark. The lanes repeat what `random.Rng` does, so each pool gets just the candidates
// that it would have drawn by itself. All of them step together. In a step, a lane whose last
// lengths made a linkage draws only its start, and the others draw new lengths.
import masks { Lane16 }
import random { Rng }
import ./batch { Batch }
import ./fit { Turn }
import ./linkage { Side, longest_rod, shortest_rod, widest_leg }
import ./numbers {
  Lengths, are_in_family, coupler_row, crank_row, foot_across_row, foot_along_row, frame_row,
  holds_candidate, is_linkage, length_count, lengths_at, number_count, rocker_row, set_lengths,
  start_row,
}
import ./stride { mark_count }

pub const lanes = 16

type Words = [u64; lanes]
type Counts = [u32; lanes]
type Row = [i32; lanes]

const zeros: Row = [0; lanes]

type LengthRows = [Row; length_count]

// One step can finish a candidate in every lane.
const queue_capacity = batch.capacity + lanes

type Queue = [[i32; queue_capacity]; number_count]

// The masks have a bit for each lane.
pub type Dealer {
  pub readonly knee_side: Side,
  pub readonly turn: Turn,
  streams: Streams,
  lengths: LengthRows = [zeros; length_count],
  has_linkage: u16 = 0,
  wanted: [Size; lanes],
  wants_more: u16,
  wants_just_one: u16 = 0,
  final_streams: Streams,
  queue: Queue = [[0; queue_capacity]; number_count],
  owners: [u8; queue_capacity] = [0; queue_capacity],
  queued: Size = 0,
}
  claim every lane in 0..lanes {
    if has_lane(@has_linkage, lane) { are_in_family(lengths_at(@lengths, lane)) }
  }
  claim @queued <= queue_capacity and every place in 0..@queued { holds_candidate(@queue, place) }

// `owners` has the lane that each candidate is for.
pub data Hand { candidates: Batch, owners: [u8; batch.capacity] }

pub fn Dealer.new(rngs: [Rng], draws: Size, knee_side: Side, turn: Turn) -> Dealer {
  require 0 < rngs.size <= lanes, draws > 1

  var streams = Streams {}
  for lane in 0..lanes { streams.set_rng(lane, rngs[lane % rngs.size]) }
  Dealer {
    knee_side,
    turn,
    streams,
    wanted: [draws; lanes],
    wants_more: u16((1 << rngs.size) - 1),
    final_streams: streams,
  }
}

// Returns the next candidates, or none once each lane has had all of its draws.
pub fn Dealer.deal(edit self) -> Hand? {
  claim if result is some(hand) {
    hand.candidates.knee_side == @knee_side and hand.candidates.turn == @turn
  }

  while @queued < batch.capacity and @wants_more != 0 {
    @step_quickly()
    if @queued < batch.capacity { @step_plainly() }
  }

  if @queued == 0 { return none }

  spec waiting = @queue
  size = min(@queued, batch.capacity)
  var rows = [batch.zeros; number_count], owners = [u8(0); batch.capacity]
  for i, edit row in @queue {
    invariant every j in 0..i {
      every k in 0..batch.capacity { rows[j][k] == waiting[j][k] }
    }

    invariant every j in 0..i {
      every k in 0..lanes { @queue[j][k] == waiting[j][batch.capacity + k] }
    }

    invariant every j in i..number_count { @queue[j] == waiting[j] }

    rows[i].copy_from(row[..batch.capacity])
    row.copy_items(batch.capacity, 0, lanes)
  }

  owners.copy_from(@owners[..batch.capacity])
  @owners.copy_items(batch.capacity, 0, lanes)
  @queued -= size
  Hand { candidates: Batch(@knee_side, @turn, rows, size), owners }
}

// The lane's generator, as its last draw left it.
pub fn Dealer.final_rng(self, lane: Lane16) -> Rng { @final_streams.rng(lane) }

// Takes one step with the library's own generator.
fn Dealer.step_plainly(edit self) {
  var starts = zeros, lengths = [zeros; length_count]
  for k in 0..lanes {
    var rng = @streams.rng(k)
    if has_lane(@has_linkage, k) {
      starts[k] = i32(rng.below(mark_count))
      if has_lane(@wants_just_one, k) { @final_streams.set_rng(k, rng) }
    } else {
      frame = rng.between(shortest_rod + 1, longest_rod)
      drawn = Lengths {
        frame: i32(frame),
        crank: i32(rng.between(shortest_rod, frame)),
        coupler: i32(rng.between(shortest_rod, longest_rod)),
        rocker: i32(rng.between(shortest_rod, longest_rod)),
        foot_along: i32(rng.between(-longest_rod, longest_rod)),
        foot_across: i32(rng.between(-widest_leg, widest_leg)),
      }

      set_lengths(edit lengths, k, drawn)
    }

    @streams.set_rng(k, rng)
  }

  finished = @has_linkage & @wants_just_one
  @finish_step(starts, lengths)
  @wants_more &= ~finished
  @wants_just_one &= ~finished
}

// Steps until there's a batch in the queue, but stops short of a step that has to be taken plainly.
// That's one with a draw in doubt, or with a lane's last draw.
simd fn Dealer.step_quickly(edit self) {
  var streams = @streams
  while @queued < batch.capacity and (@has_linkage & @wants_just_one) == 0 {
    var fractions: Counts = [0; lanes], crank_counts: Counts = [0; lanes]
    first = streams.next()
    after_first = streams
    starts = scaled(first, [mark_count; lanes], edit fractions)
    frames = scaled(first, [longest_rod - shortest_rod; lanes], edit fractions)
    for k in 0..lanes { crank_counts[k] = frames[k] + 2 }
    var lengths = [zeros; length_count]
    lengths[frame_row] = plus(frames, shortest_rod + 1)
    lengths[crank_row] = plus(scaled(streams.next(), crank_counts, edit fractions), shortest_rod)
    lengths[coupler_row] = streams.between(shortest_rod, longest_rod, edit fractions)
    lengths[rocker_row] = streams.between(shortest_rod, longest_rod, edit fractions)
    lengths[foot_along_row] = streams.between(-longest_rod, longest_rod, edit fractions)
    lengths[foot_across_row] = streams.between(-widest_leg, widest_leg, edit fractions)

    if masks.bitmask_x16(k => fractions[k] >= doubtful_fraction) != 0 { return }

    streams.go_back(after_first, @has_linkage)
    @streams = streams
    @finish_step(plus(starts, 0), lengths)
  }
}

// Queues the linkages that now have their starts, and finds those among the new lengths.
inline fn Dealer.finish_step(edit self, starts: Row, lengths: LengthRows) {
  proved require every lane in 0..lanes { 0 <= starts[lane] < mark_count }

  var ready = u64(@has_linkage & @wants_more)
  while ready != 0 {
    invariant every k in 0..64 {
      if has_bit(ready, k) { k < lanes and has_lane(@has_linkage, k) }
    }

    invariant @queued <= queue_capacity
      and every place in 0..@queued { holds_candidate(@queue, place) }

    lane = masks.first_set_bit(ready)
    ready = masks.clear_first_set_bit(ready)
    for i in 0..length_count { @queue[i][@queued] = @lengths[i][lane] }
    @queue[start_row][@queued] = starts[lane]
    @owners[@queued] = u8(lane)
    @queued += 1
    @wanted[lane] -= 1
    if @wanted[lane] == 1 { @wants_just_one |= u16(1) << lane }
  }

  @has_linkage = ~@has_linkage & masks.bitmask_x16(k => is_linkage(lengths_at(lengths, k)))
  for i in 0..length_count { @lengths[i] = lengths[i] }
}

inline fn has_lane(mask: u16, lane: Lane16) -> Bool { (mask >> lane) & 1 != 0 }

// The state of each lane's xoshiro256**, which is the algorithm of `random.Rng`.
data Streams {
  a: Words = [0; lanes],
  b: Words = [0; lanes],
  c: Words = [0; lanes],
  d: Words = [0; lanes],
}

fn Streams.rng(self, lane: Lane16) -> Rng {
  Rng.from_stand_in((@a[lane], @b[lane], @c[lane], @d[lane])) else panic("it came from an Rng")
}

fn Streams.set_rng(edit self, lane: Lane16, rng: Rng) {
  (@a[lane], @b[lane], @c[lane], @d[lane]) = rng.stand_in()
}

inline fn Streams.go_back(edit self, earlier: Streams, mask: u16) {
  for k in 0..lanes {
    goes_back = u64(mask) & (u64(1) << k) != 0
    @a[k] = if goes_back { earlier.a[k] } else { @a[k] }
    @b[k] = if goes_back { earlier.b[k] } else { @b[k] }
    @c[k] = if goes_back { earlier.c[k] } else { @c[k] }
    @d[k] = if goes_back { earlier.d[k] } else { @d[k] }
  }
}

// Returns nearly the top 32 bits of each next number, which is `(b * 5).rotate_left(7) * 9`. The
// carries from lower bits are left out, so each is up to 44 short.
inline fn Streams.next(edit self) -> Words {
  var tops: Words = [0; lanes]
  for k in 0..lanes {
    (a, b, c, d) = (@a[k], @b[k], @c[k], @d[k])
    tops[k] = ((b >> 25) & 0xffff_ffff) * 45
    (@a[k], @b[k], @c[k], @d[k]) =
      (a ^ d ^ b, b ^ c ^ a, c ^ a ^ (b <<% 17), (d ^ b).rotate_left(45))
  }

  tops
}

const most_counted = 2 * longest_rod + 1

// `Rng.below(count)` is the whole part of `number * count / 2^64`, and draws again if the fraction
// is all but 0. So a top that's short gives the same answer, unless its fraction is 0 or this near
// to 1. That's so of about one draw in 30,000.
const doubtful_fraction = 0xffff_ffff - 45 * most_counted

// Returns a number below each count. `fractions` keeps the highest so far, with 0 counting as 1.
inline fn scaled(tops: Words, counts: Counts, edit fractions: Counts) -> Counts {
  claim every k in 0..lanes { result[k] < counts[k] or counts[k] == 0 }

  var products: Words = [0; lanes], numbers: Counts = [0; lanes]
  for k in 0..lanes { products[k] = (tops[k] & 0xffff_ffff) * u64(counts[k]) }
  for k in 0..lanes {
    numbers[k] = u32(products[k] >> 32)
    fractions[k] = max(fractions[k], u32.wrap(products[k]) -% 1)
  }

  numbers
}

inline fn Streams.between(edit self, low: Int, high: Int, edit fractions: Counts) -> Row {
  require 0 <= high - low < most_counted

  plus(scaled(@next(), [u32(high - low + 1); lanes], edit fractions), low)
}

inline fn plus(numbers: Counts, low: Int) -> Row {
  var row = zeros
  for k in 0..lanes { row[k] = i32.wrap(numbers[k]) +% i32(low) }
  row
}
