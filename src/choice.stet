// Decides which toy the toymaker gets.
import ./body { Body }
import ./design { Design }
import ./fit { Scored }
import ./fit_model as model
import ./goal { Goal, closer, score_of }
import ./search { Plan, Settings }
import ./stride { Stride }

// `passed_over` is the toy that would have won with no limits, if it's over them.
pub data Choice { winner: Scored, tried: Int, passed_over: Design? = none }

pub fn choose(stride: Stride, body: Body, plan: Plan, settings: Settings) -> Choice? {
  // The limits only steer a second search, and there's none without them.
  claim before search.run(sought, _, _) {
    identical(sought.stride, stride)
      and sought.body == body
      and sought.is_steered == (search.run.calls.size > 0)
  }

  claim 1 <= search.run.calls.size <= if body.has_limits() { 2 } else { 1 }

  // The winner is within the limits and avoids dragging, and its miss has no penalty in it.
  claim if result?.winner is some(toy) {
    Goal { stride, body }.is_within_limits(toy.candidate)
      and toy.score.is_finite()
      and identical(toy.score, model.score(toy.candidate, stride))
  }

  // The first search's toy is only passed over if it's over the limits.
  claim every search.run(sought) returned outcome {
    if not sought.is_steered and outcome.best is some(usual) {
      if sought.is_within_limits(usual.candidate) {
        result is some(kept) and identical(kept, Choice { winner: usual, tried: outcome.tried })
      } else if result is some(other) {
        other.passed_over is some(toy)
          and toy.linkage == usual.candidate.linkage
          and toy.body == body
          and identical(toy.miss, usual.score)
          and identical(toy.placement.tilt, model.tilt(usual.candidate, stride))
      }
    }
  }

  // Then neither search met a closer fit within them.
  claim every search.run returned outcome {
    if search.run.calls.size > 1 { score_of(result?.winner) <= score_of(outcome.allowed) }
  }

  free = search.run(Goal { stride, body }, plan, settings)
  if free.best is some(winner) and Design(winner, stride, body).verdict().is_within_limits() {
    return Choice { winner, tried: free.tried }
  }

  if not body.has_limits() { return none }

  steered = search.run(Goal { stride, body, is_steered: true }, plan, settings)
  Choice {
    winner: try closer(free.allowed, steered.allowed),
    tried: free.tried + steered.tried,
    passed_over: free.best.map(usual => Design(usual, stride, body)),
  }
}
