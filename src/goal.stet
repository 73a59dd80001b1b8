// What the search is for: the closest fit to a stride, among the toys that suit a body.
import ./batch { Batch }
import ./body { Body }
import ./fit { Candidate, Scored }
import ./fit_model as model
import ./limits { Verdict }
import ./stride { Stride }

// Unless it `is_steered`, a search goes just as it would with no limits, and only notes the closest
// fit that it happens to meet within them.
pub data Goal { stride: Stride, body: Body = Body {}, is_steered: Bool = false }
  where not is_steered or body.has_limits()

// What the search ranks candidates by. Lower is better.
pub spec fn Goal.score(self, candidate: Candidate) -> F32 {
  opaque

  claim result >= 0.0

  miss = model.score(candidate, @stride)
  if @is_steered and miss.is_finite() { miss + @penalty(candidate) } else { miss }
}

// The proofs don't rule out a panic while a toy is measured, so these two count such a toy as
// hopeless.
spec fn Goal.penalty(self, candidate: Candidate) -> F32 {
  (linkage, tilt) = (candidate.linkage, model.tilt(candidate, @stride))
  if Verdict(@body, linkage, tilt) returns _ {
    Verdict(@body, linkage, tilt).penalty
  } else {
    F32.infinity()
  }
}

pub spec fn Goal.is_within_limits(self, candidate: Candidate) -> Bool {
  (linkage, tilt) = (candidate.linkage, model.tilt(candidate, @stride))
  Verdict(@body, linkage, tilt) returns _ and Verdict(@body, linkage, tilt).is_within_limits()
}

// The candidate's miss if it's within the limits and avoids dragging, or else infinity. With no
// limits it's always infinity, since there's then nothing to note but the best score.
pub spec fn Goal.allowed_miss(self, candidate: Candidate) -> F32 {
  opaque

  claim result >= 0.0
  claim if result.is_finite() {
    @is_within_limits(candidate) and identical(result, model.score(candidate, @stride))
  }

  miss = model.score(candidate, @stride)
  if @body.has_limits() and miss.is_finite() and @is_within_limits(candidate) {
    miss
  } else {
    F32.infinity()
  }
}

// What was found, if anything, has its own miss and belongs among the toys within the limits.
pub spec fn Goal.is_true_find(self, found: Scored?) -> Bool {
  if found is some(toy) {
    toy.score.is_finite() and identical(toy.score, @allowed_miss(toy.candidate))
  } else {
    true
  }
}

// None of these candidates is both within the limits and a closer fit than what was found.
pub spec fn Goal.is_closest(self, found: Scored?, candidates: Batch) -> Bool {
  every k in 0..candidates.size { score_of(found) <= @allowed_miss(candidates.candidate(k)) }
}

pub fn Goal.plain_score(self, candidate: Candidate) -> F32 {
  claim identical(result, @score(candidate))

  found = fit.measure(candidate, @stride)
  miss = found.score()
  if not @is_steered or not miss.is_finite() { return miss }
  miss + Verdict(@body, candidate.linkage, found.placement.tilt).penalty
}

pub spec fn score_of(best: Scored?) -> F32 {
  if best is some(winner) { winner.score } else { F32.infinity() }
}

pub fn improves_on(miss: F32, best: Scored?) -> Bool {
  claim result == (miss < score_of(best))

  miss < (best?.score else F32.infinity())
}

// The first wins a tie.
pub fn closer(first: Scored?, second: Scored?) -> Scored? {
  if second is some(other) and improves_on(other.score, first) { second } else { first }
}
