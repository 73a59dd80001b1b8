import random
import sim
import tasks
import ./samples { any_candidate, any_doodle, arch, walker }

test "the path that's shown is as near the stride as the score says" (seed: u32) {
  var rng = random.new(seed)
  target = stride.from_doodle(any_doodle(edit rng), 60)
  candidate = any_candidate(edit rng)
  design = Design(Scored { candidate, score: fit.measure(candidate, target).miss }, target, Body {})

  // Each point's nearest mark can only be nearer than the one that it was paired with.
  path = design.foot_path()
  var squares = F32(0), perimeter = F32(0)
  for i in 0..path.size by 4 {
    length = (path[(i + 4) % path.size] - path[i]).length()
    middle = (path[(i + 4) % path.size] + path[i]) / 2.0
    var nearest = F32.infinity()
    for mark in target.marks { nearest = min(nearest, (mark - middle).length_squared()) }
    squares += nearest * length
    perimeter += length
  }

  expect (squares / perimeter).sqrt() <= design.miss + 0.001
}

test "a winner whose score is one bit off isn't made into a design" {
  sim.allow_panics(1)
  target = stride.from_doodle(arch, 60)
  candidate = fit.Candidate { linkage: walker, turn: :clockwise, start: 0 }
  score = F32.from_bits(fit.measure(candidate, target).miss.bits() ^ 1)
  expect tasks.isolated(
    () => Design(Scored { candidate, score }, target, Body {})
  ) fails tasks.StopReport { .. }
}
