import random
import sim
import tasks
import ./numbers
import ./samples { any_candidates, batch_of }

test "candidates come out of a batch as they went in" (seed: u32) {
  var rng = random.new(seed)
  candidates = any_candidates(edit rng, rng.between(1, capacity))
  batch = batch_of(candidates)
  expect List.filled_by(batch.size, lane => batch.candidate(lane)) == candidates
}

// The pin would run over the pivot.
test "a lane that isn't a linkage can't be taken out" {
  sim.allow_panics(1)
  var jammed = batch_of([Candidate { linkage: samples.walker, turn: :clockwise, start: 0 }])
  jammed.rows[numbers.crank_row][0] = jammed.rows[numbers.frame_row][0]
  expect tasks.isolated(() => jammed.candidate(0)) fails tasks.StopReport { .. }
}
