# Notes

## Open questions
- The spec doesn't say what a doodle that runs on past its start means. It's taken as drawn, so the
  foot is asked to double back over the overlap. Overshooting the example by 5% of the loop takes its
  miss from 0.5 mm to about 3. The overlap could be trimmed, at the risk of trimming a loop that was
  meant.
- The spec doesn't say whether a stride has timing. A doodle is taken as a shape and a direction,
  so how closely its points are spaced doesn't matter, and the foot may go fast or slowly.
- The spec doesn't say where the mechanism may be. A stride is taken to be on the ground, so a
  linkage whose other joints would dip down to it is passed over, even if its foot fits better.
- The spec doesn't say whether the half a million candidates are all different. The count includes
  children that repeat a candidate, which are about a quarter to a third of it. A repeat has that
  candidate's score, and needn't be simulated again.

## Rules that must always hold
1. The toy that I build turns all the way round. Its rods meet at every angle of the crank, and not
   only at the 64 that were tried.
2. Its knee never comes near straight or folded, so it can't flip to the other side.
3. The holes on the templates are as far apart as the rods that were simulated, to the 0.1 mm
   that's printed, and they're all on the paper.
4. Every candidate gets exactly the score that the plain, one-at-a-time version gives it.
5. The foot path that I'm shown is the path of the linkage on the templates, and that linkage is the
   best one that the search found.

## Other rules
- Rods are 10 to 160 mm long, and the foot is at most 110 mm to the side of the leg's other holes, so
  that all the parts fit on one sheet. A leg's holes are at least 10 mm apart, and its pin and knee 18.
- Parts are drawn 14 mm wide, with 4 mm holes. Dowels clear the other parts if each one is trimmed to
  the layers from one of its parts to the other.
- The axle, pin, pivot and knee stay 15 mm above the foot's lowest point, at the sampled angles.
  Between those, the knee may dip about 0.1 mm lower.
- A doodle needs 3 points or more, not all in one place. It may be flat, or cross itself.
- A doodle's point is skipped if it's within 2% of the doodle's size of the last one kept, so that a
  shaky hand doesn't count as distance. The outermost point on each side is always kept, so the stride
  has the doodle's width and height. The stride that's shown and scored is what's left.
- The best linkage is saved however badly it fits. The report gives the miss.
- The same doodle, size and seed give the same toy on any number of cores.
- Each file is replaced whole, and runs that share a folder take turns to save. A run that fails or is
  killed while it saves leaves the old templates or the new, and may leave a notice in place of the
  picture. It never leaves the picture of another toy.
- A run is refused as bad input if one of the files that it would save is the doodle, even by a link.
