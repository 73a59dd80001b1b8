# Notes

## Open questions
- The spec doesn't say whether a stride has timing. A doodle is taken as a shape and a direction,
  so how closely its points are spaced doesn't matter, and the foot may go fast or slowly.
- The spec doesn't say where the mechanism may be. A stride is taken to be on the ground, so a
  linkage whose other joints would dip down to it is passed over, even if its foot fits better.

## Rules that must always hold
1. The toy that I build turns all the way round. Its rods meet at every angle of the crank, and not
   only at the 64 that were tried.
2. Its knee never comes near straight or folded, so it can't flip to the other side.
3. The holes on the templates are as far apart as the rods that were simulated, to the 0.1 mm
   that's printed, and they're all on the paper.
4. Every candidate gets exactly the score that the plain, one-at-a-time version gives it.
5. The foot path that I'm shown is the path of the linkage on the templates, and that linkage is the
   best one that the search found.
