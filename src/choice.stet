// Decides which toy the toymaker gets.
import ./body { Body }
import ./design { Design }
import ./fit { Scored }
import ./goal { Goal, closer }
import ./search { Plan, Settings }
import ./stride { Stride }

// `passed_over` is the miss of the toy that would have won with no limits, if it's over them.
pub data Choice { winner: Scored, tried: Int, passed_over: F32? = none }

pub fn choose(stride: Stride, body: Body, plan: Plan, settings: Settings) -> Choice? {
  free = search.run(Goal { stride, body }, plan, settings)
  if not body.has_limits() { return Choice { winner: try free.best, tried: free.tried } }
  if free.best is some(winner) and body.allows(Design(winner, stride, body).measures()) {
    return Choice { winner, tried: free.tried }
  }

  steered = search.run(Goal { stride, body, is_steered: true }, plan, settings)
  Choice {
    winner: try closer(free.allowed, steered.allowed),
    tried: free.tried + steered.tried,
    passed_over: free.best?.score,
  }
}
