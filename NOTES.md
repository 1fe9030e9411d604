# Notes

## Open questions
- Should rules with birth on 0 neighbors be hunted? Their empty space doesn't stay empty, so I take
  it that nothing can be "alone in empty space" there. The guide says so, and lists nothing.

## Rules that must always hold
1. Every generation is exactly what a plain cell-by-cell simulation gives.
2. A listed creature, placed alone in empty space, is its own shape again in a new position after
   the stated period and no sooner, and has moved as far as the guide says.
3. A creature gets one entry, however it was turned, mirrored or caught mid-stride.
4. Creatures that only travel side by side aren't passed off as a new one.
5. No individual is counted twice, however long it's watched.
6. The same command prints the same guide, on any number of cores.
