A FIELD GUIDE TO B37/S13
════════════════════════════════════════════════════════════════════════════════

Neighbors for birth: 3 or 7
Neighbors for survival: 1 or 3

We stirred up 2,000 worlds of 128 by 128 cells, from seed 1.
Within 500 generations:
      20 died out
   1,504 settled down
     476 stayed active

We looked for creatures up to 62 cells across, with periods up to 200.
We found 2 species.

We tried 0 patterns from the collection, and 0 traveled.
It adds 0 species to this guide, and gains 2.

1. Selenonympha crassiceps
────────────────────────────────────────────────────────────────────────────────
   · · · · · · ·    · · · · · · ·    · · ██· · · ·    · · · · · · ·
   ██· ██· · · ·    · ██████· · ·    · ██· · ██· ·    · ██· ██· · ·
   · · ██· ████·    · · · · ████·    · · · · ████·    · · · ██· ████
   ██· ██· · · ·    · ██████· · ·    · ██· · ██· ·    · ██· ██· · ·
   · · · · · · ·    · · · · · · ·    · · ██· · · ·    · · · · · · ·
   gen 0            gen 1            gen 2            gen 4

   Period     4 generations
   Speed      c/4 orthogonal: 1 cell east each period
   Size       7 cells
   Sightings  5 in 4 worlds (rare)
   Collected  just now
   RLE        x = 6, y = 3, rule = B37/S13
              obo$2bob2o$obo!

2. Micronympha flavipennis
────────────────────────────────────────────────────────────────────────────────
   · · ██· ·    · · · ██·    · · · · ·    · · · · ·    · · · · ·
   · · ████·    · ██████·    · · · ████   · · · ████   · · · ██·
   · · ██· ·    · ██· ██·    · · · · ·    · ██████·    · · · ████
   ██· · · ·    ████· · ·    ██████· ·    · ██· · ·    · · · ██·
   ██· · · ·    ██· · · ·    · ██· · ·    ██████· ·    · ██· · ·
   · · · · ·    · · · · ·    · · · · ·    · · · · ·    · ██· · ·
   gen 0        gen 1        gen 2        gen 3        gen 4

   Period     4 generations
   Speed      c/4 diagonal: 1 cell east and 1 south each period
   Size       6 cells
   Sightings  3 in 3 worlds (rare)
   Collected  just now
   RLE        x = 4, y = 5, rule = B37/S13
              2bo$2b2o$2bo$o$o!
