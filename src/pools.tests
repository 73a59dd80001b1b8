import ./fit { Candidate }
import ./linkage { Dimensions }
import ./plain_search
import ./samples { any_candidates, any_doodle, arch, batch_of, walker }
import ./stride { Stride }

// Evolves these candidates both ways, and returns the pool if the two agree.
fn evolved(candidates: [Candidate], target: Stride, seed: Int, generations: Size) -> Pool {
  members = candidates
    .map(candidate => Scored { candidate, score: fit.score(candidate, target) })
    .sorted_by(member => member.score)
  sought = Goal { stride: target }
  var plain = plain_search.Pool { rng: random.new(seed), members }
  for _ in 0..generations { plain.evolve(sought) }

  var scores = batch.zero_scores, judge = Judge(sought, cross_check: false)
  for k, member in members { scores[k] = member.score }
  var pool = Pool {
    rng: random.new(seed),
    members: batch_of(members.map(member => member.candidate)),
    scores,
  }

  pool.evolve(generations, edit judge)

  for k, member in plain.members {
    expect Scored { candidate: pool.members.candidate(k), score: pool.scores[k] } == member
  }

  pool
}

// The samples favor the ends of their ranges, so many steps are halved, and many scores are
// infinite.
test "a pool evolves as the plain one does" (seed: Int) {
  var rng = random.new(seed)
  target = stride.from_doodle(any_doodle(edit rng), 60)
  _ = evolved(any_candidates(edit rng, pool_size), target, seed, 3)
}

// Near the walker, and on both sides of the first mark.
fn huddle(edit rng: random.Rng, spread: Int) -> List<Candidate> {
  List.filled_by(pool_size, _ => Candidate {
    linkage: Dimensions { ..walker, crank: walker.crank + rng.below(spread) },
    turn: :clockwise,
    start: rng.between(-spread, spread).floor_mod(mark_count),
  })
}

test "so does one whose members tie, and whose children are often their parents" (seed: Int) {
  var rng = random.new(seed)
  _ = evolved(huddle(edit rng, 2), stride.from_doodle(arch, 60), seed, 4)
}

test "so does one that converges and stops early" {
  var rng = random.new(1)
  expect evolved(huddle(edit rng, 1), stride.from_doodle(arch, 60), 1, 300).has_converged()
}

test "part of any step is what Ints make it" {
  for percent in 0..=100 {
    for step in 0..=4 * linkage.longest_rod {
      expect part(i32(step), i32(percent)) == step * percent / 100
    }
  }

  expect part(-199, 50) == -99
}

test "a step between starting marks goes the shorter way round" {
  for marks in -mark_count..mark_count {
    step = shorter_way(i32(marks))
    expect -1024 <= step < 1024 and wrapped(step) == marks.floor_mod(mark_count)
  }
}
