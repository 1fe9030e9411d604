# Field Guide to Invented Universes

Give `fieldguide` the neighbor counts for birth and survival in a Life-like cellular automaton. It
stirs up random patches of cells, lets them evolve, and prints a guide to whatever travels.

    stet build -o tmp/fieldguide
    tmp/fieldguide B36/S23

One of that guide's entries, whose RLE can be pasted into Golly:

```
1. Micronympha magnirostris
────────────────────────────────────────────────────────────────────────────────
   ██· ██·    · · ██·    · ██· ·    · · ██·    · · · ·
   · ████·    ██· ██·    · · ████   · · · ██   · ██· ██
   · ██· ·    · ████·    · ████·    · ██████   · · ████
   · · · ·    · · · ·    · · · ·    · · · ·    · · ██·
   gen 0      gen 1      gen 2      gen 3      gen 4

   Period     4 generations
   Speed      c/4 diagonal: 1 cell east and 1 south each period
   Size       5 cells
   Sightings  3,317 in 1,419 worlds (abundant)
   RLE        x = 3, y = 3, rule = B36/S23
              obo$b2o$bo!
```

Some other places to visit:

    tmp/fieldguide B368/S245                      # a small creature that moves at c/7
    tmp/fieldguide B2/S0                          # explodes, but much outruns the blast
    tmp/fieldguide B3678/S34678 --worlds 20000    # large and rare creatures

| Option | Default | What it sets |
|-|-|-|
| `-w`, `--worlds` | 2000 | How many worlds to stir up |
| `-g`, `--generations` | 500 | How long to watch each |
| `-s`, `--seed` | 1 | Which worlds they are. The same command always prints the same guide |
| `-p`, `--max-period` | 200 | The longest period to look for |

An ordinary hunt takes 0.01 to 0.3 s on four cores with AVX-512, depending on the rule, and about
three times as long with only AVX2. Even 20,000 worlds need only 11 MB. It exits with 0 even if it
finds nothing, and with 2 for a bad command line.

## How it hunts
1. A world is 128 by 128 cells, and its edges wrap around. It starts with 1 to 16 random patches
   (src/patch.stet). Its cells are bits, and about twelve vector instructions advance 512 of them by
   bit-sliced addition, under any rule (world, circuit).
2. Every 13 generations, and at the end, a census cuts it into clumps of cells that are at most two
   apart (clumps). Nothing is ever taken out of a world.
3. Each clump that's stirring is run alone in empty space, to see whether it travels. Dozens run at
   once, in pens side by side (trials, paddock). It has to fit in 62 by 62 cells in every phase.
4. A plain cell-by-cell simulation splits a traveler into the parts that fly just as well alone
   (flock), and chooses one portrait from all of each part's poses (species).
5. A species' sightings in one world are the most that were seen there at once (tally).

These shortcuts save work, and none is a guess. Each one's reason is in its module.
- A clump isn't run if it's a small one whose verdict is known (small), or the mirror image of
  another in its census (twins). With birth on 2, nor is one of one or two cells (specks).
- A run ends once a glider, or two fronts at the speed of light, can't be caught (escape).
- A world isn't watched once its censuses repeat, and none is taken under a rule that lets nothing
  travel (hunt).

A hunt is a sample, so a creature that isn't listed may still exist. If a rule explodes or yields
nothing, the guide says so.

## What's checked
Nothing is proved yet.

**Checked on every run:** each portrait is simulated alone, cell by cell, and its period and speed
are measured from that. Indexes and arithmetic stop the program if they go out of range.

**Tested:**
- Packed generations match a plain simulation, in worlds and in pens, under generated rules. The
  circuit is tried on all 512 neighborhoods, and with each of its 256 tables.
- Clumps, verdicts and sightings match plain searches that take no shortcuts, and a glider that's
  watched for long counts once. The speed limits behind the escapes are argued in comments, and
  tried on generated patterns.
- Life's glider and two of its spaceships are each one species in every phase and orientation, and
  pairs in close formation are told apart.
- test/audit.py reads full-size guides to nine rules. With a simulation of its own, it checks each
  entry's period, speed and pictures, and looks for duplicates and flocks.
- A guide is the same on one core as on all, and 22 guides are the same as before the program was
  tuned (test/same_guides.sh).
