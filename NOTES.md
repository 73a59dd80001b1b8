# Notes

## Open questions
None.

## Rules that must always hold
1. The toy that I build turns all the way round. Its rods meet at every angle of the crank, and not
   only at the 64 that were tried. Its knee never comes near straight or folded, so it can't flip.
2. Once it's stacked and trimmed as the steps say, no dowel hits a part, however wide my wood is. In wood
   over 14 mm wide, every dowel clears the parts that it passes by more than 0.5 mm.
3. On the legs that I gave, my toy stands on its feet all the way round, with every other joint at
   least 5 mm higher.
4. It never sweeps or bobs more than the report says, or than I allowed, at any angle of the crank.
5. The holes on the templates are as far apart as the rods that were simulated, to the 0.1 mm
   that's printed, and they're all on the paper.
6. Every part, on both drawings, is as wide as the wood that I gave.
7. The foot path that I'm shown is the path of the linkage on the templates, and that linkage is the
   best one that the search found within my limits.
8. Every candidate gets exactly the score that the plain, one-at-a-time version gives it.
9. A doodle that runs on past its start gives me the toy, at the full size that I asked for, that I'd
   have got by lifting the pen where it passed its start. Every other doodle is kept whole.
10. Reading a doodle takes time in proportion to its points, even for millions of them.

## Other rules
These add to what SPEC.md and README.md say.

### Input
- A room is digits on each side of a small `x`. A bob is digits, with at most one after a point, so `.5`
  is taken, and `1.20`, `1.` and `1e1` are bad input.
- Whether a doodle runs on is judged as it was read, with its jitter and without its closing line.
  Exactly 5% counts as near.
  - The pen sets off toward the first point that isn't near the start. It has been round once it has
    had a point near each side of the bounding box, and the start counts.
  - From that point on, a pass is a stretch of its line that stays near the start, even between two
    points. It runs on if the point that follows it, seen from the start, is less than a right angle
    from the way that the pen set off. Of two places in it that are as close, the doodle ends at the earlier.
  - It's trimmed once, even if what's left would be trimmed again as a file of its own. A wobble in and
    out of the 5% may count as a pass.
  - Differences of about a trillionth of the doodle's size are put down to rounding, so that 0.55 is
    exactly 0.05 from 0.5.
- A doodle's point is skipped if it's within 2% of the doodle's size of the last one kept, so that a
  shaky hand doesn't count as distance. The outermost point on each side is always kept, so the stride
  has the doodle's width and height. Any other corner may be rounded. The stride that's shown and
  scored is what's left.

### The search and the report
- Rods are 10 to 160 mm long, and the foot is at most 110 mm to the side of the leg's other holes, so
  that all the parts fit on one sheet. A leg's holes are at least 10 mm apart, and its pin and knee 18.
- The same doodle, size, seed and limits give the same toy on any number of cores.
- The count of linkages tried includes repeats, which are about a quarter to a third of it. It covers the
  second search too, which only runs if the first finds no toy or its toy is over my limits.
- The sweep is rounded up to whole millimeters, and the bob to tenths.
- The miss of a toy that was passed over is given even if the second search happened to beat it. The
  reasons follow it, with the ground before the wood, and each is given whatever else that toy is over.

### The drawings
- No part runs into another or into the words around it, and the last step is at least 8 mm from the
  sheet's edge. The gray line that I cut to is just outside the wood.
- In wood over 14 mm wide, the heading moves up and the parts spread out. Below 14 mm, the holes' names
  are smaller, so that they stay on the wood.
- The drawings say nothing of a poor fit, a doodle that runs on, the sweep, the bob or a toy that was
  passed over.

### Saving
- Each file is replaced whole, and runs that share a folder take turns to save. A run that fails or is
  killed while it saves leaves the old templates or the new, and may leave a notice in place of the
  picture. It never leaves the picture of another toy.
- A folder that ends in `/.` is the folder before that, whether or not it exists yet.
- A run is refused as bad input if one of the files that it would save is the doodle, even by a link.
  A symbolic link that leads out of the folder is never followed, and the run exits with 3.
