A FIELD GUIDE TO B3/S23
════════════════════════════════════════════════════════════════════════════════

Neighbors for birth: 3
Neighbors for survival: 2 or 3

We stirred up 3 worlds of 128 by 128 cells, from seed 1.
Within 500 generations:
   1 settled down
   2 stayed active

We looked for creatures up to 62 cells across, with periods up to 200.
We found 1 species.

We tried 6 patterns from the collection, and 4 traveled.
It adds 3 species to this guide, and gains 0.

1. Micronympha magnirostris
────────────────────────────────────────────────────────────────────────────────
   ██· ██·    · · ██·    · ██· ·    · · ██·    · · · ·
   · ████·    ██· ██·    · · ████   · · · ██   · ██· ██
   · ██· ·    · ████·    · ████·    · ██████   · · ████
   · · · ·    · · · ·    · · · ·    · · · ·    · · ██·
   gen 0      gen 1      gen 2      gen 3      gen 4

   Period     4 generations
   Speed      c/4 diagonal: 1 cell east and 1 south each period
   Size       5 cells
   Sightings  8 in 3 worlds (abundant)
   Collected  at line 17
   RLE        x = 3, y = 3, rule = B3/S23
              obo$b2o$bo!

2. Planocera magnipalpis
────────────────────────────────────────────────────────────────────────────────
   ██· · ██· · ·    · · · · · · ·    · · · · · · ·    · · ██· · ██·
   · · · · ██· ·    · · · ████· ·    · · ████████·    · · · · · · ██
   ██· · · ██· ·    · ████· ████·    · ██· · · ██·    · · ██· · · ██
   · ████████· ·    · ████████· ·    · · · · · ██·    · · · ████████
   · · · · · · ·    · · ████· · ·    · ██· · ██· ·    · · · · · · ·
   gen 0            gen 1            gen 2            gen 4

   Period     4 generations
   Speed      c/2 orthogonal: 2 cells east each period
   Size       9 cells
   Sightings  none
   Collected  at line 10
   RLE        x = 5, y = 4, rule = B3/S23
              o2bo$4bo$o3bo$b4o!

3. Planocera breviventris
────────────────────────────────────────────────────────────────────────────────
   · · · · · · · ·    · · · · · · · ·    · · · ██· · · ·    · · · · · · · ·
   · · · · · · · ·    · · ██████· · ·    · ██· · · ██· ·    · · · · · · · ·
   · ██████████· ·    · ██████████· ·    · · · · · · ██·    · · · ██████████
   ██· · · · ██· ·    · ██████· ████·    · ██· · · · ██·    · · ██· · · · ██
   · · · · · ██· ·    · · · · ████· ·    · · ██████████·    · · · · · · · ██
   ██· · · ██· · ·    · · · · · · · ·    · · · · · · · ·    · · ██· · · ██·
   · · ██· · · · ·    · · · · · · · ·    · · · · · · · ·    · · · · ██· · ·
   gen 0              gen 1              gen 2              gen 4

   Period     4 generations
   Speed      c/2 orthogonal: 2 cells east each period
   Size       11 cells
   Sightings  none
   Collected  at line 10
   RLE        x = 6, y = 5, rule = B3/S23
              b5o$o4bo$5bo$o3bo$2bo!

4. Echinocampa gracilicollis
────────────────────────────────────────────────────────────────────────────────
   · · · · ██████· ████· · · ·    · · · · · ██████· ████· · ·
   · ██· · · · ████· · ████· ·    · · ██· · · · ████· · ████·
   ████· · · · · ██· · · · ██·    · ████· · · · · ██· · · · ██
   ████· · · · · ██· · · · ██·    · ████· · · · · ██· · · · ██
   · ██· · · · ████· · ████· ·    · · ██· · · · ████· · ████·
   · · · · ██████· ████· · · ·    · · · · · ██████· ████· · ·
   gen 0                          gen 10

   Period     10 generations
   Speed      c/10 orthogonal: 1 cell east each period
   Size       28 cells
   Sightings  none
   Collected  at line 3
   RLE        x = 13, y = 6, rule = B3/S23
              4b3ob2o$bo4b2o2b2o$2o5bo4bo$2o5bo4bo$bo4b2o2b2o$4b3ob2o!
