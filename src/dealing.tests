import ./fit { Candidate }
import ./plain_search

fn expect_plain_draws(rngs: [Rng], draws: Size) {
  var dealer = Dealer(rngs, draws, :right, :clockwise)
  var dealt = List.filled(rngs.size, List<Candidate>())
  while dealer.deal() is some(hand) {
    for k in 0..hand.candidates.size { dealt[hand.owners[k]].push(hand.candidates.candidate(k)) }
  }

  for lane, first in rngs {
    var rng = copy first
    expect dealt[lane] == List.filled_by(draws, _ => Candidate {
      linkage: plain_search.random_linkage(edit rng, :right),
      turn: :clockwise,
      start: rng.below(mark_count),
    })

    expect dealer.final_rng(lane).stand_in() == rng.stand_in()
  }
}

test "each lane is dealt what it would draw by itself, and its generator ends the same" (
  seed: Int,
) {
  var rng = random.new(seed)
  rngs = List.filled_by(rng.between(1, lanes), lane => random.stream(seed, lane))
  expect_plain_draws(rngs, rng.between(2, 12))
}

test "that holds for a full survey's draws, of which some are in doubt" {
  expect_plain_draws(List.filled_by(lanes, lane => random.stream(1, lane)), 1024)
}

// Undoes the generator's scrambling, by the inverses of 9 and 5.
fn rng_that_gives(number: u64, salt: u64) -> Rng {
  b = (number *% 0x8e38_e38e_38e3_8e39).rotate_right(7) *% 0xcccc_cccc_cccc_cccd
  rng = Rng.from_stand_in((salt | 1, b, salt *% 3, salt *% 7)) else panic("it isn't all zeros")
  var trial = copy rng
  expect trial.next() == number
  rng
}

test "it holds when the library rejects a number and draws again" (salt: u64) {
  expect_plain_draws([rng_that_gives(0, salt), random.new(1)], 2)
}

type Count = Int where 2 <= it <= most_counted

test "a draw near the edge between two answers is either right or in doubt" (
  count: Count,
  seed: Int,
) {
  var rng = random.new(seed)
  for _ in 0..50 {
    edge = u64.max_value() / u64(count) * u64(rng.below(count))
    reach = 1 << rng.below(42)
    var plain = rng_that_gives(edge +% u64.wrap(rng.between(-reach, reach)), rng.next())
    var streams = Streams {}, fractions: Counts = [0; lanes]
    streams.set_rng(0, plain)
    numbers = scaled(streams.next(), [u32(count); lanes], edit fractions)
    if fractions[0] < doubtful_fraction {
      expect numbers[0] == plain.below(count)
      expect streams.rng(0).stand_in() == plain.stand_in()
    }
  }
}
