A FIELD GUIDE TO B3/S1367
════════════════════════════════════════════════════════════════════════════════

Neighbors for birth: 3
Neighbors for survival: 1, 3, 6 or 7

We stirred up 2,000 worlds of 128 by 128 cells, from seed 1.
Within 500 generations:
      21 died out
   1,682 settled down
     297 stayed active

We looked for creatures up to 62 cells across, with periods up to 200.
Nothing was seen to travel.
Its creatures may just be rare. Try more --worlds, or another --seed.

We tried 2 patterns from the collection, and 1 traveled.
It adds 1 species to this guide, and gains 0.

1. Micronympha flavipennis
────────────────────────────────────────────────────────────────────────────────
   · · ██· ·    · · · ██·    · · · · ·    · · · · ·    · · · · ·
   · · ████·    · ██████·    · · · ████   · · · ████   · · · ██·
   · · ██· ·    · ██· ██·    · · · · ·    · ██████·    · · · ████
   ██· · · ·    ████· · ·    ██████· ·    · ██· · ·    · · · ██·
   ██· · · ·    ██· · · ·    · ██· · ·    ██████· ·    · ██· · ·
   · · · · ·    · · · · ·    · · · · ·    · · · · ·    · ██· · ·
   gen 0        gen 1        gen 2        gen 3        gen 4

   Period     4 generations
   Speed      c/4 diagonal: 1 cell east and 1 south each period
   Size       6 cells
   Sightings  none
   Collected  at line 5
   RLE        x = 4, y = 5, rule = B3/S1367
              2bo$2b2o$2bo$o$o!
