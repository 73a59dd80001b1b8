import random
import sim
import tasks
import ./samples { any_body, any_candidates, any_doodle, arch, batch_of }

test "a cross-check stops at a score that's one bit off" {
  sim.allow_panics(1)
  var rng = random.new(1)
  target = stride.from_doodle(arch, 60)
  candidates = batch_of(any_candidates(edit rng, batch.capacity))
  sought = Goal { stride: target }
  judge = Judge(sought, cross_check: true)
  var found = batch.zero_scores
  for k in 0..candidates.size { found[k] = fit.score(candidates.candidate(k), target) }
  judge.check(candidates, found)

  lane = found.find_last_where(score => score.is_finite()) else panic("some avoid dragging")
  found[lane] = F32.from_bits(found[lane].bits() ^ 1)
  expect tasks.isolated(() => judge.check(candidates, found)) fails tasks.StopReport { .. }
}

test "with limits too, scores have the plain version's bits" (seed: u32, is_steered: Bool) {
  var rng = random.new(seed)
  target = stride.from_doodle(any_doodle(edit rng), 60)
  sought = Goal { stride: target, body: any_body(edit rng), is_steered }
  candidates = any_candidates(edit rng, 20)
  var judge = Judge(sought, cross_check: false)
  found = judge.scores(batch_of(candidates))
  expect found[..candidates.size].map(score => score.bits())
    == candidates.map(candidate => sought.plain_score(candidate).bits())
}
