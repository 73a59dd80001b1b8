import random
import ./fit { Candidate }
import ./linkage { Dimensions, Linkage }
import ./numbers { number_count }
import ./samples { any_candidates, any_doodle, arch, batch_of }

fn expect_same_bits(candidates: [Candidate], target: Stride, edit scratch: Scratch) {
  found = score_fits(batch_of(candidates), target, edit scratch).scores
  expect found[..candidates.size].map(score => score.bits())
    == candidates.map(candidate => fit.score(candidate, target).bits())
  expect found[candidates.size..].all(score => score == F32.infinity())
}

test "scores have the plain version's bits, for any doodle" (seed: u32, size: stride.StrideSize) {
  var rng = random.new(seed), scratch = Scratch()
  target = stride.from_doodle(any_doodle(edit rng), size)
  expect_same_bits(any_candidates(edit rng, 24), target, edit scratch)
}

test "batches that are empty, short, full or spill over, with scratch space that's been used" {
  var rng = random.new(1), scratch = Scratch()
  target = stride.from_doodle(arch, 60)
  for size in [1, 15, 16, 17, 32, 2] {
    expect_same_bits(any_candidates(edit rng, size), target, edit scratch)
  }

  empty = Batch(:left, :clockwise, [batch.zeros; number_count], 0)
  expect score_fits(empty, target, edit scratch).scores.all(score => score == F32.infinity())
}

// Otherwise the tests above might only compare infinities.
test "the sample candidates include both some that drag and some that don't" {
  var rng = random.new(1), clear = 0
  for _ in 0..4 {
    all = plain_fits(batch_of(any_candidates(edit rng, 25)), stride.from_doodle(arch, 60)).scores
    clear += all.count(score => score.is_finite())
  }

  expect 20 < clear < 80
}

test "mirrored angles put the pin exactly as far from the pivot" {
  for i in 1..angle_count / 2 {
    (direction, mirrored) = (crank_directions[i], crank_directions[angle_count - i])
    expect mirrored.y == -direction.y and mirrored.x == direction.x
  }
}

type Exponent = Int where -150 <= it <= 128

// No doodle gives these, but the proof covers them, and the machine code has to agree.
test "scores have the plain bits even for a stride whose numbers underflow or overflow" (
  seed: u32,
  exponent: Exponent,
) {
  var rng = random.new(seed), scratch = Scratch()
  var target = stride.from_doodle(arch, 60)
  for edit mark in target.marks { mark = (mark.to_f64() * F64(2).powi(exponent)).to_f32() }
  expect_same_bits(any_candidates(edit rng, 4), target, edit scratch)
}

// Mixed groups nearly always have a lane that drags, and so miss the quick test for that.
test "groups of one candidate have the plain bits too, as its foot moves across the leg" (
  seed: u32,
) {
  var rng = random.new(seed), scratch = Scratch()
  target = stride.from_doodle(any_doodle(edit rng), 60)
  candidate = any_candidates(edit rng, 1)[0]
  for across in -linkage.widest_leg..=linkage.widest_leg by 200 {
    if Linkage.of(Dimensions { ..candidate.linkage, foot_across: across }) is some(moved) {
      expect_same_bits(
        List.filled(lanes, Candidate { ..candidate, linkage: moved }),
        target,
        edit scratch,
      )
    }
  }
}
