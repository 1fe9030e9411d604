# Reviews

## 2027-01-06, at 8318781
I found one small bug, in the count of worlds that exploded, and none in the creatures, their
sightings, lists of seeds or collections.

### Bug: a world that exploded can be reported as settled down
- **Input:** `fieldguide B345678/S45678 -s 586 -w 1`, or the same with `-g 39`.
- **Right answer:** `1 exploded`, and the advice "This universe explodes." NOTES.md says that a world
  has exploded if at any census its population has doubled and fills an eighth of it, which is 2,048
  cells. Rule 7 says that a shortcut never changes a guide. In a plain simulation, this world ends up
  alternating between two states. It meets both conditions in the odd generations, and so at the
  census of generation 39. The program itself says `1 exploded` of that very state, with `-g 25`.
- **What it did:** `1 settled down`, and "Its creatures may just be rare."
- **In an ordinary hunt:** `fieldguide B345678/S45678` prints 1,063 settled down and 925 exploded,
  where a plain simulation gives 1,061 and 927. Under B345/S045678, B3456/S14567, B3456/S014567,
  B34578/S145678 and B345678/S01245678, one world is wrong. Those are 6 of 247 rules that I chose
  for having both fates.

### For the owner to decide
I saw each of these. They follow the tickets or the notes, but could hurt a user.
- Travelers that touch in every phase pass as a new species. README.md's pair under B258/S4567 gets
  a name and an entry, and nothing in the guide marks it as a pair.
- A hard link to a collection keeps the old contents, with no warning. In the same way,
  `-c zoo.rle >> zoo.rle` keeps the finds but loses the guide, and exits with 0.
- A collection whose lines end in a carriage return alone, and which begins with `#N`, is read as one
  comment. The guide says that it tried 0 patterns, and the file gains a glider that it already has.
- `B3/S23 -s 0,8709371129873690708` watches nearly all of its worlds twice. It reports "2 in 2
  worlds" for a creature that's in just one. That's NOTES.md's second question, and is most unlikely
  by chance.
- `-s 1 -s 2` hunts only seed 2. The guide says so, but a user might now expect both.

### What I tried
- Ordinary hunts under 5,004 random rules, with no panic, and none over 2.3 s. The guides of the
  1,027 that had creatures pass test/audit.py's checks. So do hunts under about 250 of them with
  `-s 1-15 -p 100000`.
- A plain simulation of my own, with no shortcuts, on the program's starting worlds. I compared
  fates under about 1,100 rules, which found the bug, and sightings under 152. Sightings differed
  only where the program split a pair of ships, which mine doesn't do.
- About 295,000 close formations of two to six known creatures, in collections. None passed as new.
- Collections with convoys that are 61, 62 and 63 cells across in every pose, 144 gliders, the ship of
  period 5,648 (alone, paired, and with `-p` one too short), a count of a million digits, and a
  pattern of 20 MB.
- A collection that's cut short, replaced or spoiled during a hunt, a dangling link, a pipe, a folder,
  or a guide. A byte order mark is refused at line 1. And 24 hunts at once on one file, half through
  a link, kept every find once.
- About 30 odd values of `--seed`, the largest values of the options, and one core against four.
