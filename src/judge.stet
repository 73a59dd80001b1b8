// Gives candidates the scores that a search ranks them by, with the toymaker's limits counted in.
import ./batch { Batch }
import ./fit { Candidate, Scored }
import ./fit_model as model
import ./goal { Goal, improves_on, score_of }
import ./limits { Verdict, could_jam }
import ./scoring { Scratch, score_fits }
import ./stride { Point }

// Each candidate has just the score that the plain version gives it, and spare lanes have infinity.
pub spec fn are_scores(found: batch.Scores, candidates: Batch, goal: Goal) -> Bool {
  (every lane in 0..candidates.size {
    identical(found[lane], goal.score(candidates.candidate(lane)))
  }) and every lane in candidates.size..batch.capacity { identical(found[lane], F32.infinity()) }
}

// Scores batches against one goal. With `cross_check`, the plain version scores every candidate
// too, and any difference is a panic.
pub type Judge {
  pub readonly goal: read Goal,
  // The closest fit so far within the goal's limits, if it has any.
  pub readonly allowed: Scored? = none,
  cross_check: Bool,
  scratch: Scratch,
}
  claim @goal.is_true_find(@allowed)

pub fn Judge.new(goal: Goal, cross_check: Bool) -> Judge {
  claim identical(result.goal, goal)

  Judge { goal, cross_check, scratch: Scratch() }
}

pub fn Judge.scores(edit self, candidates: Batch) -> batch.Scores {
  claim are_scores(result, candidates, @goal)
  claim identical(@goal, old @goal)
  claim @goal.is_closest(@allowed, candidates) and score_of(@allowed) <= score_of(old @allowed)

  fits = score_fits(candidates, @goal.stride, edit @scratch)
  var found = copy fits.scores
  if @goal.body.has_limits() {
    for lane in 0..candidates.size {
      invariant every k in 0..lane {
        score_of(@allowed) <= @goal.allowed_miss(candidates.candidate(k))
      }

      found[lane] = @weigh(candidates.candidate(lane), fits.scores[lane], fits.tilt(lane))
    }
  }

  @check(candidates, found)
  found
}

// Measures a candidate, notes it if it's the closest yet within the limits, and returns its score.
fn Judge.weigh(edit self, candidate: Candidate, miss: F32, tilt: Point) -> F32 {
  proved require @goal.body.has_limits()
  proved require identical(miss, model.score(candidate, @goal.stride))
  proved require identical(tilt, model.tilt(candidate, @goal.stride))
  claim identical(result, @goal.score(candidate))
  claim score_of(@allowed) <= @goal.allowed_miss(candidate)
  claim score_of(@allowed) <= score_of(old @allowed)

  is_closer = improves_on(miss, @allowed)
  if not miss.is_finite() or not (is_closer or @goal.is_steered) { return miss }

  // No measure could make up for a jam, and measuring is slow.
  if @goal.body.needs_measures() and could_jam(@goal.body, candidate.linkage) {
    return if @goal.is_steered { F32.infinity() } else { miss }
  }

  verdict = Verdict(@goal.body, candidate.linkage, tilt)
  if is_closer and verdict.is_within_limits() { @allowed = Scored { candidate, score: miss } }
  if @goal.is_steered { miss + verdict.penalty } else { miss }
}

pub fn Judge.check(self, candidates: Batch, found: batch.Scores) {
  if not @cross_check { return }

  for lane, score in found {
    expected = if lane < candidates.size {
      @goal.plain_score(candidates.candidate(lane))
    } else {
      F32.infinity()
    }

    if score.bits() != expected.bits() { panic("a SIMD score differs from the plain version's") }
  }
}
