A FIELD GUIDE TO B36/S23
════════════════════════════════════════════════════════════════════════════════

Neighbors for birth: 3 or 6
Neighbors for survival: 2 or 3

We stirred up 1 world of 128 by 128 cells, from seed 1.
Within 1 generation:
   1 stayed active

We looked for creatures up to 62 cells across, with periods up to 47.
Nothing was seen to travel.
Its creatures may just be rare. Try more --worlds, or another --seed.

We tried 5 patterns from the collection, and 1 traveled.
It adds 1 species to this guide, and gains 0.

1. Micronympha magnirostris
────────────────────────────────────────────────────────────────────────────────
   ██· ██·    · · ██·    · ██· ·    · · ██·    · · · ·
   · ████·    ██· ██·    · · ████   · · · ██   · ██· ██
   · ██· ·    · ████·    · ████·    · ██████   · · ████
   · · · ·    · · · ·    · · · ·    · · · ·    · · ██·
   gen 0      gen 1      gen 2      gen 3      gen 4

   Period     4 generations
   Speed      c/4 diagonal: 1 cell east and 1 south each period
   Size       5 cells
   Sightings  none
   Collected  at line 9
   RLE        x = 3, y = 3, rule = B36/S23
              obo$b2o$bo!
