# Notes

## Open questions
- Is `0o` a run? The ticket doesn't say, and it could mean no cells or one. I refuse a count of 0,
  with its line, so that no pattern is misread.
- Should `Collected  at line 1234` have a comma? I take the ticket's commas to be for its counts,
  and leave a line's number as an editor would take it, there and in messages.

## Rules that must always hold
1. Every generation is exactly what a plain cell-by-cell simulation gives.
2. A listed creature, placed alone in empty space, is its own shape again in a new position after
   the stated period and no sooner, and has moved as far as the guide says.
3. A creature gets one entry, however it was turned, mirrored or caught mid-stride.
4. Creatures that only travel side by side aren't passed off as a new one, unless they touch in
   every phase.
5. No individual is counted twice, however long it's watched.
6. The same command and collection give the same guide, on any number of cores.
7. A shortcut never changes a guide. A clump is only given up on if it can't be a traveler, or if
   it's going nowhere: the very same clump was in the same place two generations before.
8. Whatever happens, a collection keeps every byte that it had, in place, and gains only whole
   patterns.
9. A collection never gains a creature that it already gives under that rule and those limits, in
   any pose or flock. So repeating a command leaves it unchanged.
10. Every finished hunt's finds end up in its collection, though other hunts share it or are killed.
11. Rules 2 to 4 hold for collected creatures too.

## Other rules
- A rule is written as B3/S23, in either case, and the slash is optional. 23/3 is refused, since
  people disagree about which half comes first.
- A rule with birth on 0 isn't hunted, and its collection is ignored.
- A world has "exploded" if at any census its population has doubled and fills an eighth of it. It's
  still hunted to the end. It has "settled down" if it's the same as two generations before (or
  as its start, after just one), and "stayed active" covers the rest that live, including those with
  only slower oscillators.
- A guide calls a universe explosive if over half of its worlds exploded. An empty guide calls it
  barren if over half died out.
- Travelers that affect each other, or that touch in every phase, count as one creature.
- Every speed is in lowest terms, as in c/2 and (2,1)c/6.
- A portrait is the phase with the fewest cells, turned to head east, southeast or between the two.
- Entries go from the most sighted to the least. A creature is abundant if it's in more than 1 world
  in 4, common above 1 in 20, uncommon above 1 in 200, and otherwise rare.
- A genus comes from the velocity and an epithet from the portrait, so names last from hunt to hunt.
  If two in one guide would share a name, the later gets "var. 2".
- Species that only the collection gave follow the hunt's, from the fewest cells to the most, which
  is also how ties are broken.
- In a collection, spaces, tabs and carriage returns are skipped wherever they are. So a comment may
  be indented, and a count may be broken by a space or a line's end. A count may be of any size, and
  a header's figures are any digits. A count before `!` is refused.
- A collection gains its species in the guide's order, each as `#N `, its name and its RLE lines. A
  missing last newline is supplied first.
- A guide describes the collection as it was first read, so it may count a gain that another hunt
  has made meanwhile. A collection that has become unreadable by then is one that can't be written.
