# Reviews

## 2027-01-07, of d7dad32
**No bug found.** Four gaps that the notes already name are listed below, for the owner to decide.

### What I tried
- 2,500 random doodles, with mixed sizes, seeds, rooms, legs, bobs and woods. Forty found no toy within
  their limits. I rebuilt the other 2,460 from their templates alone, at 7,200 crank angles. Every
  length, outline, margin, sweep and bob held, and no dowel touched a part. The knee came no nearer
  the ground than 14.88 mm, and no miss was understated by more than 0.6% of the stride's size.
- 60 of those again, on one core and on three with `--cross-check`, which changed nothing.
- 640 toys' own foot paths as doodles. The median miss was 0.05% of the size, and the worst 4.7%.
- The edges and odd spellings of the options, and the example in every wood.
- Doodles that are empty, flat, huge, tiny, not numbers, or have a BOM or CR LF. Ten million points
  took 1.8 s and 680 MB.
- Pipes, links, saving over the doodle, a full output, eight runs at once in one folder, and 400 runs
  killed at random. No picture was left beside another toy's templates.
- I had nothing to render the drawings with, so I only checked their coordinates.

### For the owner to decide
1. **Should the assembly steps say to trim the dowels?** Only NOTES.md says that the clearance depends
   on it, and neither the report nor the drawings do. In all 2,460 toys, and the example's, the leg
   passes over the axle. So an axle that reaches the leg's layer stops the crank. With `--legs`, that
   rules out running one shaft through the linkages, which is an easy way to read "link the cranks to
   turn together".
2. **Should a dowel have some room to spare in wide wood?** Clearing only means not touching. The
   doodle `54 25`, `43 55`, `79 37`, `93 44`, `95 4` with `--size 45 --wood 20` gets a toy that clears
   by 0.017 mm, with no warning, so a hole that's 0.1 mm off can jam it. Of 942 toys in wood over 14 mm,
   28 cleared by under 0.1 mm, and the least by 0.0003. In narrower wood the least was 0.27.
3. **Should the report say why a toy was passed over?** This is the open question in NOTES.md. That
   same run says only "Without your limits, it would miss by 1.60 mm", beside its own 1.63. Someone who
   gave no room or bob may rerun without `--wood` for the closer fit. That toy jams by 1.4 mm in their
   wood. The line can also give a worse miss than the toy's own: `3 1`, `2 1`, `3 2`, `0 2`, `0 0` with
   `--size 45 --seed 5 --room 59x174` misses by 5.28 mm, and by 5.61 without the room. The widest such
   gap was 4.88 against 7.00, so another `--seed` can help a run with no limits too.
4. **Is it all right that an overshoot that's taken as drawn can spoil the fit with no warning?** The
   example with `96 1`, `91 1` added misses by 1.26 mm in place of 0.53, and with `96 7`, `85 6` added
   by 2.61. Both are under the 3 mm that's called poor. A second lap that was kept, because it grew or
   the pen wobbled at the start, shrank the 60 mm step to 9 to 11 mm, but those runs did warn.
