# Notes

## Open questions
None.

## Rules that must always hold
1. The toy that I build turns all the way round. Its rods meet at every angle of the crank, and not
   only at the 64 that were tried, and no dowel hits a part, however wide my wood is.
2. Its knee never comes near straight or folded, so it can't flip to the other side.
3. The holes on the templates are as far apart as the rods that were simulated, to the 0.1 mm
   that's printed, and they're all on the paper.
4. Every candidate gets exactly the score that the plain, one-at-a-time version gives it.
5. The foot path that I'm shown is the path of the linkage on the templates, and that linkage is the
   best one that the search found within my limits.
6. A doodle that runs on past its start gives me the toy, at the full size that I asked for, that I'd
   have got by lifting the pen where it passed its start. Every other doodle is kept whole.
7. Reading a doodle takes time in proportion to its points, even for millions of them.
8. The toy that I build never sweeps or bobs more than the report says, or than I allowed, at any
   angle of the crank.
9. Without `--room`, `--legs`, `--bob` or `--wood`, those options cost me nothing: not a line of the
   report or the drawings, and no time.
10. Every part, on both drawings, is as wide as the wood that I gave.
11. On the legs that I gave, my toy stands on its feet all the way round, with every other joint at
    least 5 mm higher.
12. In wood over 14 mm wide, every dowel clears the parts that it passes by more than 0.5 mm.

## Other rules
- Rods are 10 to 160 mm long, and the foot is at most 110 mm to the side of the leg's other holes, so
  that all the parts fit on one sheet. A leg's holes are at least 10 mm apart, and its pin and knee 18.
- Parts are drawn as wide as `--wood`, which is 10 to 20 whole millimeters, or else 14. Holes are 4 mm
  across. With `--wood`, even 14, the sheet's title and the last row of the report's table give the width.
- All the wood is at least 15 mm from the sheet's edges, and no part runs into another or into the words
  around it. The gray line that I cut to is just outside the wood. Above 14 mm, the heading moves up and
  the parts spread out. Below 14 mm, the holes' names are smaller, so that they stay on the wood.
- Dowels clear the other parts if each one is trimmed to the layers from one of its parts to the other.
  The report and both drawings say to do that, straight after the step that stacks the parts.
  Every linkage has room for that in wood up to 14 mm wide. Wider wood is one of my limits: a toy is
  within it if its 4 mm dowels clear the parts that they pass by more than 0.5 mm.
- The axle, pin, pivot and knee stay 15 mm above the foot's lowest point, at the sampled angles and
  before the tilt is rounded. Between those, the knee may dip about 0.1 mm lower. A linkage that doesn't
  clear the ground is passed over, even if its foot fits better.
- A doodle is a shape and a direction. The spacing of its points says nothing of timing.
- A doodle needs 3 points or more, not all in one place. It may be flat, or cross itself.
- Whether a doodle runs on is judged as it was read, with its jitter and without its closing line.
  "Near" is within 5% of its longer side, exactly 5% included.
  - The pen sets off toward the first point that isn't near the start. It has been round once it has
    had a point near each side of the bounding box, and the start counts.
  - From that point on, a pass is a stretch of its line that stays near the start, even between two
    points. It runs on if the point that follows it, seen from the start, is less than a right angle
    from the way that the pen set off.
  - The doodle ends in the first pass that runs on, at the earliest place that's closest to the start.
    The report then says that the rest was left out.
  - It's trimmed once, by the whole doodle's bounding box, even if what's left would be trimmed again
    as a file of its own. A wobble in and out of the 5% may count as a pass.
  - Differences of about a trillionth of the doodle's size are put down to rounding, so that 0.55 is
    exactly 0.05 from 0.5.
- A doodle's point is skipped if it's within 2% of the doodle's size of the last one kept, so that a
  shaky hand doesn't count as distance. The outermost point on each side is always kept, so the stride
  has the doodle's width and height. Any other corner may be rounded. The stride that's shown and
  scored is what's left.
- The best linkage is saved however badly it fits, with exit code 0. The report warns of a poor fit if
  the miss, as printed, is more than 5% of the stride's size.
- The sweep is the smallest upright rectangle around the centers of the axle, pivot, pin, knee and foot
  through a whole turn, plus half the wood's width on every side. The bob is how far a level body rises
  and falls in a turn, standing on the lowest foot of 2 to 6 linkages whose cranks are evenly spaced.
  - Both are of the templates' holes, at the tilt as printed. Either may be overstated by 0.02 mm, and
    is then rounded up: the sweep to millimeters, and the bob to tenths.
  - A toy is within these limits when those printed figures are no more than mine.
- `--legs`, even alone, is one of my limits. A toy is within it if, at every angle of the crank, the center
  of each axle, pin, pivot and knee is at least 5 mm above whichever foot is lowest at that moment. That's
  of the toy as built, with a level body, as the bob is. Up to 0.024 mm more may be asked, and never less.
  The 15 mm rule holds as well.
- If the toy that I'd get with no limits is within them, I get it, with the same count of linkages
  tried. Otherwise a second search is steered by the limits, and I get the closest fit within them that
  either search met. The count covers both, and the report gives the first toy's miss, even if the second
  search happened to beat it. If there's none, the run exits with 1, with no report, and saves nothing.
- Straight after that miss, the report says if the first toy would come too near the ground on my legs,
  and then if it could jam in my wood. Each goes by the limit above, whatever else that toy is over.
- A room is digits on each side of a small `x`. A bob is digits, with at most one after a point, so `.5`
  is taken, and `1.20`, `1.` and `1e1` are bad input.
- The drawings say nothing of a poor fit, a doodle that runs on, the sweep, the bob or a toy that was
  passed over. With `--legs` they end with the step that the report ends with. On the templates it's
  clear of the parts, and at least 8 mm from the sheet's edge.
- The count of linkages tried includes repeats, which are about a quarter to a third of it.
- The same doodle, size, seed and limits give the same toy on any number of cores.
- Each file is replaced whole, and runs that share a folder take turns to save. A run that fails or is
  killed while it saves leaves the old templates or the new, and may leave a notice in place of the
  picture. It never leaves the picture of another toy.
- A folder that ends in `/.` is the folder before that, whether or not it exists yet.
- A run is refused as bad input if one of the files that it would save is the doodle, even by a link.
  A symbolic link that leads out of the folder is never followed, and the run exits with 3.
