// With no limits, a candidate's score is just that of its fit.
part of judge

proof fn without_limits(fits: Fits, candidates: Batch, goal: Goal) {
  require are_fits(fits, candidates, goal.stride)

  claim goal.body.has_limits() or are_scores(fits.scores, candidates, goal)
}
