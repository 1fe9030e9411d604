# Notes

## Open questions
- Should rules with birth on 0 neighbors be hunted? Their empty space doesn't stay empty, so I take
  it that nothing can be "alone in empty space" there. The guide says so, and lists nothing.
- Should two travelers that touch in every phase, but never affect each other, be told apart? They
  count as one creature, which is an exception to rule 4. Under B258/S4567, such a pair is
  `6bo$8bo$3bo4bo$4o2bo4bo$b10obo$b10obo$4o7bo$3bo!`. It was made on purpose, and no hunt is known
  to have met one. Telling them apart would take a search through the ways to divide touching cells.

## Rules that must always hold
1. Every generation is exactly what a plain cell-by-cell simulation gives.
2. A listed creature, placed alone in empty space, is its own shape again in a new position after
   the stated period and no sooner, and has moved as far as the guide says.
3. A creature gets one entry, however it was turned, mirrored or caught mid-stride.
4. Creatures that only travel side by side aren't passed off as a new one.
5. No individual is counted twice, however long it's watched.
6. The same command prints the same guide, on any number of cores.
7. A shortcut never changes a guide. A clump is only given up on if it can't be a traveler, or if
   it's going nowhere: the very same clump was in the same place two generations before.

## Other rules
- A rule is written as B3/S23, in either case, and the slash is optional. 23/3 is refused, since
  people disagree about which half comes first.
- A world has "exploded" if at any census its population has doubled and fills an eighth of it. It's
  still hunted to the end. It has "settled down" if it's the same as two generations before (or
  as its start, after just one), and "stayed active" covers the rest that live, including those with
  only slower oscillators.
- A guide calls a universe explosive if over half of its worlds exploded. An empty guide calls it
  barren if over half died out.
- Travelers that affect each other, or that touch in every phase, count as one creature.
- A portrait is the phase with the fewest cells, turned to head east, southeast or between the two.
- Entries go from the most sighted to the least. A creature is abundant if it's in more than 1 world
  in 4, common above 1 in 20, uncommon above 1 in 200, and otherwise rare.
- A genus comes from the velocity and an epithet from the portrait, so names last from hunt to hunt.
  If two in one guide would share a name, the later gets "var. 2".
