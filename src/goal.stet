// What the search is for: the closest fit to a stride, among the toys that suit a body.
import ./batch { Batch }
import ./body { Body, Verdict }
import ./fit { Candidate, Scored }
import ./fit_model as model
import ./stride { Stride }

// Unless it `is_steered`, a search goes just as it would with no limits, and only notes the closest
// fit that it happens to meet within them.
pub data Goal { stride: Stride, body: Body = Body {}, is_steered: Bool = false }

// What the search ranks candidates by. Lower is better.
pub spec fn Goal.score(self, candidate: Candidate) -> F32 {
  opaque

  claim result >= 0.0

  miss = model.score(candidate, @stride)
  if @verdict(candidate) is some(verdict) { @steered(miss, verdict) } else { miss }
}

// A candidate that drags on the ground isn't measured.
pub spec fn Goal.verdict(self, candidate: Candidate) -> Verdict? {
  if not model.score(candidate, @stride).is_finite() { return none }
  @body.verdict(candidate.linkage, model.tilt(candidate, @stride))
}

// There are limits, and the candidate is within them and avoids dragging.
pub spec fn Goal.allows(self, candidate: Candidate) -> Bool {
  @verdict(candidate) is some(verdict) and verdict.is_allowed
}

pub spec fn Goal.allowed_miss(self, candidate: Candidate) -> F32 {
  opaque

  claim result >= 0.0
  claim if result.is_finite() {
    @allows(candidate) and identical(result, model.score(candidate, @stride))
  }

  if @allows(candidate) { model.score(candidate, @stride) } else { F32.infinity() }
}

// What was found, if anything, is within the limits, and has its own miss.
pub spec fn Goal.is_allowed(self, found: Scored?) -> Bool {
  if found is some(toy) {
    toy.score.is_finite() and identical(toy.score, @allowed_miss(toy.candidate))
  } else {
    true
  }
}

// None of these candidates is both within the limits and a closer fit than what was found.
pub spec fn Goal.is_closest(self, found: Scored?, candidates: Batch) -> Bool {
  every k in 0..candidates.size { score_of(found) <= @allowed_miss(candidates.candidate(k)) }
}

pub fn Goal.plain_score(self, candidate: Candidate) -> F32 {
  claim identical(result, @score(candidate))

  found = fit.measure(candidate, @stride)
  miss = found.score()
  if not miss.is_finite() { return miss }
  verdict = @body.verdict(candidate.linkage, found.placement.tilt) else return miss
  @steered(miss, verdict)
}

pub fn Goal.steered(self, miss: F32, verdict: Verdict) -> F32 {
  if @is_steered { miss + verdict.penalty } else { miss }
}

pub spec fn score_of(best: Scored?) -> F32 {
  if best is some(winner) { winner.score } else { F32.infinity() }
}

pub fn improves_on(miss: F32, best: Scored?) -> Bool {
  claim result == (miss < score_of(best))

  miss < (best?.score else F32.infinity())
}

// The first wins a tie.
pub fn closer(first: Scored?, second: Scored?) -> Scored? {
  if second is some(other) and improves_on(other.score, first) { second } else { first }
}
