import ./fit { Scored }
import ./plain_search
import ./samples { any_doodle, arch }
import ./stride { Stride }

fn expect_plain_pools(count: Size, draws: Size, target: Stride, seed: Int) {
  sought = Goal { stride: target }
  started = start_pools(count, draws, sought, seed, cross_check: false)
  expect started.size == count
  for index, pool in started {
    plain = plain_search.survey(index, draws, sought, seed)
    expect pool.rng.stand_in() == plain.rng.stand_in()
    for k, member in plain.members {
      expect Scored { candidate: pool.members.candidate(k), score: pool.scores[k] } == member
    }
  }
}

// With so few draws, many members tie at infinity.
test "pools start as the plain survey starts them" (seed: Int) {
  var rng = random.new(seed)
  target = stride.from_doodle(any_doodle(edit rng), 60)
  expect_plain_pools(rng.between(1, 5), rng.between(pool_size, 100), target, seed)
}

test "pools keep their order when there are more than the lanes can take at once" {
  expect_plain_pools(70, pool_size, stride.from_doodle(arch, 60), 1)
}
