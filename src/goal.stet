// What the search is for: the closest fit to a stride, among the toys that suit a body.
import ./body { Body }
import ./fit { Candidate, Scored }
import ./fit_model as model
import ./measures { Measures }
import ./stride { Stride }

// Unless it `is_steered`, a search goes just as it would with no limits, and only notes the closest
// fit that it happens to meet within them.
pub data Goal { stride: Stride, body: Body = Body {}, is_steered: Bool = false }

// What the search ranks candidates by. Lower is better.
pub spec fn Goal.score(self, candidate: Candidate) -> F32 {
  opaque

  claim result >= 0.0

  miss = model.score(candidate, @stride)
  if @has_to_measure(miss) { @steered(miss, @measures(candidate)) } else { miss }
}

pub spec fn Goal.measures(self, candidate: Candidate) -> Measures {
  Measures(candidate.linkage, model.tilt(candidate, @stride), @body.legs)
}

pub fn Goal.plain_score(self, candidate: Candidate) -> F32 {
  claim identical(result, @score(candidate))

  found = fit.measure(candidate, @stride)
  if not @has_to_measure(found.score()) { return found.score() }
  @steered(found.score(), Measures(candidate.linkage, found.placement.tilt, @body.legs))
}

pub fn Goal.has_to_measure(self, miss: F32) -> Bool { @body.has_limits() and miss.is_finite() }

pub fn Goal.steered(self, miss: F32, measures: Measures) -> F32 {
  if @is_steered { miss + @body.penalty(measures) } else { miss }
}

pub fn score_of(best: Scored?) -> F32 {
  if best is some(winner) { winner.score } else { F32.infinity() }
}

// The first wins a tie.
pub fn closer(first: Scored?, second: Scored?) -> Scored? {
  if score_of(second) < score_of(first) { second } else { first }
}
