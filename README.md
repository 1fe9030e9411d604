# Field Guide to Invented Universes

`fieldguide` finds out what lives in a Life-like cellular automaton. You give it a rule, which is
the neighbor counts for birth and survival. It stirs up random patches of cells in many small
worlds, lets them evolve, and prints a guide to the patterns that travel. Each creature gets a name,
a portrait, a period, a speed and a count of sightings.

## Running a hunt
Conway's Life is written B3/S23, since a cell is born with 3 live neighbors and survives with 2
or 3. These commands, run in this folder, build the program and hunt under a rule that also has
birth on 6:

    stet build -o tmp/fieldguide
    tmp/fieldguide B36/S23

The guide says how the worlds fared, and then lists the creatures. This is its first entry, whose
last two lines give the pattern in the run-length encoding (RLE) that Golly reads:

```
1. Micronympha magnirostris
────────────────────────────────────────────────────────────────────────────────
   ██· ██·    · · ██·    · ██· ·    · · ██·    · · · ·
   · ████·    ██· ██·    · · ████   · · · ██   · ██· ██
   · ██· ·    · ████·    · ████·    · ██████   · · ████
   · · · ·    · · · ·    · · · ·    · · · ·    · · ██·
   gen 0      gen 1      gen 2      gen 3      gen 4

   Period     4 generations
   Speed      c/4 diagonal: 1 cell east and 1 south each period
   Size       5 cells
   Sightings  3,317 in 1,419 worlds (abundant)
   RLE        x = 3, y = 3, rule = B36/S23
              obo$b2o$bo!
```

These rules are worth a visit too:

    tmp/fieldguide B368/S245                      # a small creature that moves at c/7
    tmp/fieldguide B2/S0                          # explodes, but much outruns the blast
    tmp/fieldguide B3678/S34678 --worlds 20000    # large and rare creatures

A hunt is a sample, so a creature that isn't listed may still exist. If a rule explodes or yields
nothing, the guide says so. These options change the hunt:

| Option | Default | What it sets |
|-|-|-|
| `-w`, `--worlds` | 2000 | How many worlds to stir up from each seed |
| `-g`, `--generations` | 500 | How long to watch each |
| `-s`, `--seed` | 1 | Which worlds they are: a seed, or a list like `5,13,24-26`. The same command and collection always give the same guide |
| `-p`, `--max-period` | 200 | The longest period to look for |
| `-c`, `--collection` | none | A file of RLE patterns to try, which also keeps what's found |

An option that's given twice is refused, in either spelling and even with the same value.

An ordinary hunt takes 0.01 to 0.9 s on four cores with AVX-512, depending on the rule, and about
three times as long with only AVX2. Even 20,000 worlds need only 14 MB. It exits with 0 even if it
finds nothing, with 1 if the collection can't be written, and with 2 for a bad command line or a
collection that can't be read.

## Hunting several seeds
A seed decides which worlds are stirred up, and one hunt can cover a list of them:

    tmp/fieldguide B3678/S34678 -s 5,13,24-26    # one guide to 10,000 worlds

A list has seeds and ranges, with commas between them and no spaces. A seed is a whole number from 0
to 18446744073709551615, and a range includes both of its ends. Each seed gets `--worlds` worlds,
the same ones that it gets alone, and the guide gives their totals. The order doesn't matter, and a
seed that's listed twice, as in `1-3,2-4`, is hunted once.

An empty item, a range that runs backward, and an item that's neither a seed nor a range are refused
before the hunt. So are more than 9223372036854775807 worlds in all.

## Keeping a collection
A collection is a file that keeps what your hunts find, so that it can be tried under other rules:

    tmp/fieldguide B37/S13 -c zoo.rle     # finds two creatures, and keeps them
    tmp/fieldguide B3/S1367 -c zoo.rle    # finds none, but one of those flies here too

The file holds any number of RLE patterns, so you can paste in your own from Golly. A missing file
is empty. A line ends in a newline, a carriage return, or the pair of them. Blank lines and lines
that begin with `#` are skipped, and so are a header's figures and rule. Anything that isn't runs of
`b`, `o` and `$` between a header and a `!` is refused with its line, before the hunt.

Each pattern is tried alone in empty space, under the command's rule. It travels if, exactly as
given, it returns to its shape in a new place within `--max-period`, and fits in 62 by 62 cells in
every phase. Its creatures are listed after the hunt's, unless the hunt saw them too, and every
entry says at which line it was collected, or "just now". Trying 20,000 small patterns takes about
0.2 s.

The file gains each "just now" species at its end, and isn't written if there are none. Several
hunts can share it, and any of them can be killed. To make that safe, a longer copy takes the file's
place, so its folder has to be writable, and a hard link to it is left with the old contents. A
symbolic link is followed.

## How it hunts
The names in parentheses are modules in src/. A hunt shares its worlds among the cores (plan, hunt),
and each world goes through these steps (observer).

1. A world is 128 by 128 cells, and its edges wrap around. It starts with 1 to 16 random patches
   (patch). Its cells are bits, and about twelve vector instructions advance 512 of them by
   bit-sliced addition, under any rule (world, circuit).
2. Every 13 generations, and at the end, a census cuts it into *clumps*, whose cells are linked by
   steps of at most two each way, and into *wide groups*, where the steps are at most three
   (clumps). Nothing is ever taken out of a world.
3. Each of those is run alone in empty space, to see whether it travels, unless the very same one
   was in the same place two generations before. Dozens run at once, in pens side by side (trials,
   paddock). It has to fit in 62 by 62 cells in every phase.
4. A plain cell-by-cell simulation splits a traveler into the parts that fly just as well alone
   (flock), and chooses one portrait from all of each part's *poses*, which are its phases however
   they're turned, mirrored or moved (species).
5. A species' sightings in one world are the most that were seen there at once (tally). An
   individual that's in both a clump and a wide group counts once (overlap).

These shortcuts save work, and none is a guess. Each one's reason is in its module.
- A shape isn't run if it's a small one whose verdict is known (small), or the mirror image of
  another in its census (twins). With birth on 2, most clumps of one or two cells are
  left out too (specks).
- A run ends once a glider, or two fronts at the speed of light, can't be caught (escape).
- A world isn't watched once it has settled or its censuses repeat, and none is taken under a rule
  that lets nothing travel (fate, history, speed).

A collection's patterns (rle, collection) go through steps 3 and 4, whole. They needn't be wide
groups, so no run of theirs is ended for a glider or a front.

## Limits
- A hunt can miss a creature whose parts are always further apart than three cells, since it's never
  one wide group. A collection's patterns have no such limit.
- Travelers that touch in every phase count as one creature, even if they never affect each other.
  Under B258/S4567, such a pair is `6bo$8bo$3bo4bo$4o2bo4bo$b10obo$b10obo$4o7bo$3bo!`.
- A rule with birth on 0 has no empty space, so it isn't hunted, and the collection is ignored.

## What's proved
`stet prove` proves the claims below for every input. They're stated in two plain cell-by-cell
simulations: `World.will_have` for a world, and src/plane.stet for empty space with no edges.
They're about calls that return, so they don't rule out a panic. `stet prove --list-claims` lists
them, and the lemmas are in src/proofs/. Each covers just what it says, and the code around it is
[only tested](#whats-only-tested).

### Worlds and creatures
- Under every rule, and after any number of generations, each cell of a packed world is what the
  plain simulation gives (`World.succeed`). Each census compares such a generation with the one two
  before it (`Observer.watch`).
- Every species' portrait, alone in empty space, is its own shape again after its period and no
  sooner, and has then moved by its step, which isn't zero (`Species`). That holds whether it was
  hunted or collected.
- If one species' portrait is a phase of another's, however it's turned, mirrored or moved, they're
  the same species (`has_one_entry`).
- Once a traveler has been found, it's always given a species, whose portrait is one of its poses
  (`Species.identify`).

### Shortcuts
- Nothing travels under a rule for which no census is taken (`Rule.allows_travel`).
- No clump or wide group that travels ever has a shape that's given up on for its fronts or its
  glider (`Escape.is_under_way`).
- A small shape is only recalled if it's a pose of one that was remembered (`keys_are_not_shared`,
  `Memory.add`), and two shapes are only taken for twins if they're the same cells, turned or
  mirrored (`are_twins`). A traveler's poses all have its period (`poses_share_a_gait`), which is
  why one's verdict does for another.
- Only clumps of one or two cells are left out as specks, and those never travel (`all_but_specks`,
  `specks_do_not_travel`).
- Each census that's skipped in a cycle would have seen what an earlier one saw, and the world goes
  on from the right generation (`History.skip_repeats`).
- Even if it has settled or is in a cycle, a world is taken to have exploded just if one of its
  censuses would say so (`Observer.watch`).

### Lists of seeds
- However a list's ranges overlap or are ordered, the seeds to hunt are just those in them, each
  once (`Seeds.of`, `Seeds.at`, `no_seed_is_left_out`, `no_seed_comes_twice`).
- A hunt numbers its worlds, and no two numbers stand for the same world of the same seed
  (`origins_differ`).

### Collections
- The new contents that are worked out for the file are the old bytes, and then just the finds that
  weren't found in it, each whole, after any missing newline. With no such finds they're the old
  bytes (`extended`).
- A hunt doesn't start unless the collection was read, and doesn't exit with 0 unless adding to it
  succeeded (`hunt_and_collect`). Adding to it is the only way that the program writes a file, and
  with no finds to add, nothing is written (`main`, `collection.add`).

## What's checked on every run
The program stops if one of these checks fails.
- What traveled in a pen has to travel in the plain simulation, and so do its portrait and each
  part that it's split into.
- A glimpse of a traveler can't be added to a census that has already been counted.
- Indexes and arithmetic have to stay in range.

## What's only tested
Nothing in this section is proved. `stet test --thorough --scripts` runs all of the tests.

### Worlds and creatures
- Stirring up worlds, counting their cells, and telling apart those that died out, settled down or
  stayed active are only tested.
- Finding the travelers in a world is only tested. Cutting it into clumps and wide groups, leaving
  out those that were there before, running the rest in pens that keep them apart, and reaching
  their verdicts each match a plain version. That includes ending a trial that's still or in a
  cycle, and a traveler whose period is 5,648.
- Splitting up the travelers that fly side by side, and counting their sightings, are only tested.
  Creatures in close formation are told apart, a spaceship keeps its sparks, and a glider or a
  convoy that's watched for long counts once.

### Shortcuts
- That each shortcut is taken at all, that it's given the right shape, and that its answer is filed
  and counted rightly are only tested.
- With all the shortcuts together, sightings match a census that takes none of them. That's tried
  under any rule up to period 8, under generated rules with fleets of ships of periods up to 12,
  with ships in close formation, and in worlds that are in a cycle.

### Lists of seeds
- Reading a list from the command line is only tested, and so are the limit on worlds, that each
  seed gets all of its worlds, and that each world is watched once.
- A list's guide has the totals of its seeds' own guides (test/seed_totals.py), and its order and
  repeats change only the line that quotes it.

### Collections
- Reading and writing RLE are only tested. What a guide prints reads back, counts may be of any
  size, and any mix of line ends reads as newlines do.
- Finding a collection's travelers, and choosing the finds that it lacks, are only tested. It gives
  what a plain simulation of each pattern does, for convoys, debris and small patterns under any
  rule.
- Saving the new contents safely is only tested. Hunts that share a collection keep all their finds,
  without doubles, wherever one of them is paused. A kill, a power cut or a failing disk at any file
  operation leaves the old file or the new one. test/shared_collection.py runs and kills real hunts,
  on a file of thousands of patterns.

### The guide
- Reading a rule, the guide's names and wording, its figures and pictures, and that it prints each
  species once are only tested.
- test/audit.py reads full-size guides to nine rules. With a simulation of its own, it checks each
  entry's period, speed and pictures, and looks for duplicates and flocks. It does the same with
  all of their creatures in one collection.
- A guide is the same on one core as on all (test/repeatable.sh), and whole guides are pinned by
  their checksums (test/pinned_guides.sh).
