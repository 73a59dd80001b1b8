# Reviews

## 2027-01-07, of 734e993
**Two bugs found,** by looking where the review below didn't.

### Bugs
1. **On its legs, a toy can hit the ground with its frame, knee or pin, and there's no warning.**
   - Input: `tmp/main examples/stride.txt tmp/toy --size 150 --legs 2 --room 200x150`.
   - Right answer: a toy that stands on its feet all the way round, or at least a warning. The body
     stands on whichever foot is lowest, so that foot is where the ground is. NOTES.md says that a linkage
     that doesn't clear the ground is passed over, and the ticket for `--legs` kept that rule. There is
     such a toy in this room: adding `--bob 15` gets one, though it's a poor fit.
   - What it did: it exited with 0, and said that the miss is 6.12 mm and the body bobs by 27.4. Rebuilt
     from its templates, the pivot's center is below both feet for 41% of the turn, by up to 12.2 mm. So
     the toy sits on its frame with its feet in the air, and a level body bobs by only 15.2 mm. The 15 mm
     in NOTES.md does hold as it's worded, above the lowest point that a foot ever reaches.
   - It needs no limits. `100 0`, `0 0`, `0 50`, `8 92`, `22 120`, `40 130`, `60 120`, `78 92`, `92 50` with
     `--size 150 --legs 2` puts the pivot 60 mm below both feet. `100 0`, `0 0`, `22 212`, `60 300`, `92 212`
     with only `--legs 2` puts it 4 mm below, with a miss of 1.14. Neither warns.
   - On two legs, 43 of the example's 120 toys at sizes 80 to 150, in various rooms, had a joint below
     both feet, and 11 of those had no warning of a poor fit. So did 78 of 2,400 arches on two to four
     legs with no limits, 37 with no warning. I saw it on three legs too.
2. **A folder whose name ends in `/.` is refused.** This one is minor, and nothing is lost.
   - Input: `mkdir -p tmp/toy; tmp/main examples/stride.txt tmp/toy/.`, or `"$PWD/."` as the folder.
   - Right answer: the drawings are saved there, as they are for `tmp/toy`, `tmp/toy/./` and `.`.
   - What it did: it exited with 3, saved nothing, and didn't name the folder: `linkage: "(an invalid path,
     such as one with a name that's empty, . or .., or contains a slash)": the path or the operation is invalid`.

### What else I tried
- 200 doodles in ten forms each, such as reversed, mirrored, started elsewhere, far from the origin and
  drawn twice. The misses differed by at most 1.6% of the size, and on two legs every toy walked the way
  that was drawn. Of 900 runs with mixed legs and limits, four walked backward, and all four warned.
- 1,500 sampled strides, most of them shaky, from low shuffles to high steps, of one to two laps. Every
  overlap was left out, and no single lap was spoiled.
- 287 toys' printed sweeps and bobs, given back as limits with two seeds. A toy was always found. The
  worst fit went from 3.19 to 5.32 mm, and both warned. The slowest run that I timed took 2.7 s on one core.
- Doodles in UTF-16 or Latin-1, with decimal commas, a header or a third column, cut inside a line, or
  with numbers of 20 million digits. Each was read or refused in under a second.
- Odd names for the folder, links and pipes in place of the drawings, and limits on file size and open files.
- Two runs under valgrind, which has no AVX-512, gave the same reports and drawings as with it.
- I had nothing to render the drawings with either.

### For the owner to decide
- **What should `--legs` alone do when the usual toy would hit the ground (bug 1)?** It's meant to limit
  nothing, so passing that toy over would change a rule. A warning wouldn't.

## 2027-01-07, of d7dad32
**No bug found.** Four gaps that the notes already name are listed below, for the owner to decide.

### What I tried
- 2,500 random doodles, with mixed sizes, seeds, rooms, legs, bobs and woods. Forty found no toy within
  their limits. I rebuilt the other 2,460 from their templates alone, at 7,200 crank angles. Every
  length, outline, margin, sweep and bob held, and no dowel touched a part. The knee came no nearer
  the ground than 14.88 mm, and no miss was understated by more than 0.6% of the stride's size.
- 60 of those again, on one core and on three with `--cross-check`, which changed nothing.
- 640 toys' own foot paths as doodles. The median miss was 0.05% of the size, and the worst 4.7%.
- The edges and odd spellings of the options, and the example in every wood.
- Doodles that are empty, flat, huge, tiny, not numbers, or have a BOM or CR LF. Ten million points
  took 1.8 s and 680 MB.
- Pipes, links, saving over the doodle, a full output, eight runs at once in one folder, and 400 runs
  killed at random. No picture was left beside another toy's templates.
- I had nothing to render the drawings with, so I only checked their coordinates.

### For the owner to decide
1. **Should the assembly steps say to trim the dowels?** Only NOTES.md says that the clearance depends
   on it, and neither the report nor the drawings do. In all 2,460 toys, and the example's, the leg
   passes over the axle. So an axle that reaches the leg's layer stops the crank. With `--legs`, that
   rules out running one shaft through the linkages, which is an easy way to read "link the cranks to
   turn together".
2. **Should a dowel have some room to spare in wide wood?** Clearing only means not touching. The
   doodle `54 25`, `43 55`, `79 37`, `93 44`, `95 4` with `--size 45 --wood 20` gets a toy that clears
   by 0.017 mm, with no warning, so a hole that's 0.1 mm off can jam it. Of 942 toys in wood over 14 mm,
   28 cleared by under 0.1 mm, and the least by 0.0003. In narrower wood the least was 0.27.
3. **Should the report say why a toy was passed over?** This is the open question in NOTES.md. That
   same run says only "Without your limits, it would miss by 1.60 mm", beside its own 1.63. Someone who
   gave no room or bob may rerun without `--wood` for the closer fit. That toy jams by 1.4 mm in their
   wood. The line can also give a worse miss than the toy's own: `3 1`, `2 1`, `3 2`, `0 2`, `0 0` with
   `--size 45 --seed 5 --room 59x174` misses by 5.28 mm, and by 5.61 without the room. The widest such
   gap was 4.88 against 7.00, so another `--seed` can help a run with no limits too.
4. **Is it all right that an overshoot that's taken as drawn can spoil the fit with no warning?** The
   example with `96 1`, `91 1` added misses by 1.26 mm in place of 0.53, and with `96 7`, `85 6` added
   by 2.61. Both are under the 3 mm that's called poor. A second lap that was kept, because it grew or
   the pen wobbled at the start, shrank the 60 mm step to 9 to 11 mm, but those runs did warn.
