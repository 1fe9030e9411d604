# Notes

## Rules that must always hold
1. Every generation is exactly what a plain cell-by-cell simulation gives.
2. A listed creature, whether hunted or collected, gets one entry, however it was turned, mirrored
   or caught mid-stride. Placed alone in empty space, it's its own shape again in a new position
   after the stated period and no sooner, and has moved as far as the guide says.
3. Travelers count as one creature just if they affect each other or touch in every phase. Others
   that fly side by side, in a world or a collection, aren't passed off as a new one.
4. No individual is counted twice, however long it's watched or often its seed is listed. What a
   census sees in a clump and in its wide group is one individual if it has the same cells.
5. No sighting is lost, and a shortcut never changes a guide. Fates and sightings are what a plain
   simulation of each world gives, with a census every 13 generations and at the end. A census
   sights the creatures of every clump and every wide group that travels, even of a clump that's
   part of a wider creature. A clump or a wide group is only given up on if it can't be a traveler,
   or if it's going nowhere: the very same one was in the same place two generations before.
6. The same command and collection give the same guide, on any number of cores.
7. A seed has the same worlds in a list as alone, and a list's counts are the totals of its seeds'.
   Its order changes nothing but the line that quotes it.
8. Whatever happens, a collection keeps every byte that it had, in place, and gains only whole
   patterns.
9. A collection never gains a creature that it already gives under that rule and those limits, in
   any pose or flock, and whichever line ends it has. So repeating a command leaves it unchanged.
10. Every finished hunt's finds end up in its collection, though other hunts share it or are killed.

## Other rules
- A rule is written as B3/S23, in either case, and the slash is optional. 23/3 is refused, since
  people disagree about which half comes first.
- A bad `--seed`, or too many worlds in all, is refused even under a rule with birth on 0.
- A seed may have leading zeros. The guide drops them from a single seed, and keeps them in a list
  or a range, whose line may run past 80 columns.
- Different seeds count separately, even where their worlds come out alike. `-s 1,000` is seeds 1
  and 0. A seed that's listed twice counts once toward the limit on worlds.
- A world has "exploded" if at any census its population has doubled and fills an eighth of it, even
  if it had settled by then. It's still hunted to the end. Otherwise it has "settled down" if it's
  the same as two generations before (or as its start, after just one), and "stayed active" covers
  the rest that live, including those with only slower oscillators.
- A guide calls a universe explosive if over half of its worlds exploded. An empty guide calls it
  barren if over half died out.
- Every speed is in lowest terms, as in c/2 and (2,1)c/6.
- A portrait is the phase with the fewest cells, turned to head east, southeast or between the two.
- Entries go from the most sighted to the least. Ties, and the species that only the collection
  gave, go from the fewest cells to the most.
- A creature is abundant if it's in more than 1 world in 4, common above 1 in 20, uncommon above 1
  in 200, and otherwise rare.
- A genus comes from the velocity and an epithet from the portrait, so names last from hunt to hunt.
  If two in one guide would share a name, the later gets "var. 2".
- In a collection, spaces and tabs are skipped wherever they are. So a comment may be indented, and
  a count may be broken by a space or a line's end. A count may be of any size, and a header's
  figures are any digits. A count of 0, or one before `!`, is refused.
- A line's number has no commas, in a guide or a message.
- A collection gains its species in the guide's order, each as `#N `, its name and its RLE lines. A
  missing last newline is supplied first, even after a carriage return.
- A guide describes the collection as it was first read, so it may count a gain that another hunt
  has made meanwhile. A collection that has become unreadable by then is one that can't be written.
