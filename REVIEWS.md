# Reviews

## 2027-01-07, at 5355841
I found one new bug: a hunt can miss a common creature altogether. The last review's bug, below, is
still there.

### Bug: the second commonest creature of B2/S0 is never listed
- **Input:** `fieldguide B2/S0`, which is one of README.md's examples. A short case is
  `fieldguide B2/S0 -w 11 -g 52`.
- **Right answer:** an entry for this ship of 12 cells, which moves 6 cells in 6 generations:

      x = 9, y = 6, rule = B2/S0
      o4bo$3b2obo$8bo$8bo$3b2obo$o4bo!

  It's well within the "62 cells across, with periods up to 200" that the guide says it looked for,
  and SPEC.md has the hunt isolate "anything that seems to crawl". I ran the program's own starting
  worlds in a simulation of my own. The ship is there at a census, whole and with two empty cells
  all around its bounds, in at least 342 of the 2,000. So it's "common", and should be entry 2. The
  present entry 2 is in 83 worlds (73 by my stricter count). In the short case, it flies in the
  eleventh world from generation 36 to 64, and so through the censuses at 39 and 52.
- **What it did:** it lists 11 species, down to some that were seen once, and not this one. The
  short case lists only the ship of 4 cells. Given the pattern with `-c`, the program agrees that
  it's one creature, and prints `Sightings  none`.
- **It isn't bad luck,** which is all that README.md's "A hunt is a sample" warns of. With
  `-w 200000` it still has no sightings. Neither README.md's limits nor NOTES.md says that some
  creatures of this size can't be found.
- **Other cases:** the same ship with `7bo$7bo` for `8bo$8bo` is missed too, and is in at least 22
  of those worlds. Both fly, and go unlisted, under 17 other rules that I tried, such as B25/S07 and
  B26/S0. In every phase, each has a gap of two or more empty cells between its parts. I found no
  other such ship, but only searched from small patches.

### For the owner to decide
- `-c a.rle -c b.rle` uses only b.rle. Nothing says that a.rle wasn't tried and gained nothing.
- `-s 1,000` used to be refused, and now hunts seeds 0 and 1. That follows the ticket, but the guide
  says "from seeds 1,000" on a line where a comma also marks thousands.

### What I tried
- A search of my own under 9,000 random rules, which follows a patch until it settles into travel.
  That found the bug. A longer one, under about 3,000 rules, found nothing more.
- About 308,000 close pairs of ships that leave each other alone, from hunts under 7,000 rules, half
  of them with birth on 2. Ships of several pieces were also tried under other rules that they fly
  in. No pair passed as new.
- Under 150 rules, with huge seeds and odd `-w` and `-g`: a single seed's guide against the build
  from before lists, and a list's sightings against its seeds' own. All agreed.
- One collection of 20,000 small patterns under those 150 rules in turn, each twice. No repeat
  changed it, and no hunt took over 0.5 s.
- Collections with a name of 255 bytes or one that isn't UTF-8, a loop of links, a missing folder,
  /dev/stdin, /dev/fd and a limit on file size. None lost a byte, and each failure was reported.
- Eight rules without AVX-512 (under valgrind), which gave the same guides. Hunts of 400,000 worlds
  or a million generations needed no more than about 14 MB.

## 2027-01-06, at 8318781
I found one small bug, in the count of worlds that exploded, and none in the creatures, their
sightings, lists of seeds or collections.

### Bug: a world that exploded can be reported as settled down
- **Input:** `fieldguide B345678/S45678 -s 586 -w 1`, or the same with `-g 39`.
- **Right answer:** `1 exploded`, and the advice "This universe explodes." NOTES.md says that a world
  has exploded if at any census its population has doubled and fills an eighth of it, which is 2,048
  cells. Rule 7 says that a shortcut never changes a guide. In a plain simulation, this world ends up
  alternating between two states. It meets both conditions in the odd generations, and so at the
  census of generation 39. The program itself says `1 exploded` of that very state, with `-g 25`.
- **What it did:** `1 settled down`, and "Its creatures may just be rare."
- **In an ordinary hunt:** `fieldguide B345678/S45678` prints 1,063 settled down and 925 exploded,
  where a plain simulation gives 1,061 and 927. Under B345/S045678, B3456/S14567, B3456/S014567,
  B34578/S145678 and B345678/S01245678, one world is wrong. Those are 6 of 247 rules that I chose
  for having both fates.

### For the owner to decide
I saw each of these. They follow the tickets or the notes, but could hurt a user.
- Travelers that touch in every phase pass as a new species. README.md's pair under B258/S4567 gets
  a name and an entry, and nothing in the guide marks it as a pair.
- A hard link to a collection keeps the old contents, with no warning. In the same way,
  `-c zoo.rle >> zoo.rle` keeps the finds but loses the guide, and exits with 0.
- A collection whose lines end in a carriage return alone, and which begins with `#N`, is read as one
  comment. The guide says that it tried 0 patterns, and the file gains a glider that it already has.
- `B3/S23 -s 0,8709371129873690708` watches nearly all of its worlds twice. It reports "2 in 2
  worlds" for a creature that's in just one. That's NOTES.md's second question, and is most unlikely
  by chance.
- `-s 1 -s 2` hunts only seed 2. The guide says so, but a user might now expect both.

### What I tried
- Ordinary hunts under 5,004 random rules, with no panic, and none over 2.3 s. The guides of the
  1,027 that had creatures pass test/audit.py's checks. So do hunts under about 250 of them with
  `-s 1-15 -p 100000`.
- A plain simulation of my own, with no shortcuts, on the program's starting worlds. I compared
  fates under about 1,100 rules, which found the bug, and sightings under 152. Sightings differed
  only where the program split a pair of ships, which mine doesn't do.
- About 295,000 close formations of two to six known creatures, in collections. None passed as new.
- Collections with convoys that are 61, 62 and 63 cells across in every pose, 144 gliders, the ship of
  period 5,648 (alone, paired, and with `-p` one too short), a count of a million digits, and a
  pattern of 20 MB.
- A collection that's cut short, replaced or spoiled during a hunt, a dangling link, a pipe, a folder,
  or a guide. A byte order mark is refused at line 1. And 24 hunts at once on one file, half through
  a link, kept every find once.
- About 30 odd values of `--seed`, the largest values of the options, and one core against four.
