import random
import ./samples { any_candidate, any_doodle, arch }

fn expect_same_bits(candidates: [Candidate], target: Stride) {
  expect scores(candidates, target).map(score => score.bits())
    == candidates.map(candidate => fit.score(candidate, target).bits())
}

test "scores have the plain version's bits, for any doodle" (seed: u32, size: stride.StrideSize) {
  var rng = random.new(seed)
  target = stride.from_doodle(any_doodle(edit rng), size)
  expect_same_bits(List.filled_by(24, _ => any_candidate(edit rng)), target)
}

test "groups that are empty, short, full or spill over" {
  var rng = random.new(1)
  candidates = List.filled_by(each(0, 1, 15, 16, 17, 100), _ => any_candidate(edit rng))
  expect_same_bits(candidates, stride.from_doodle(arch, 60))
}

// Otherwise the tests above might only compare infinities.
test "the sample candidates include both some that clear the ground and some that don't" {
  var rng = random.new(1)
  all = scores(List.filled_by(100, _ => any_candidate(edit rng)), stride.from_doodle(arch, 60))
  expect 20 < all.count(score => score.is_finite()) < 80
}
