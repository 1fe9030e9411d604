#!/bin/sh
# The owner's examples of wide groups, late explosions and carriage returns, with the checksums of
# the guides that the owner gave.
set -e

printf '%s\n' '#N Wide ship, heading west' 'x = 9, y = 6, rule = B2/S0' \
  '3bo4bo$2bob2o$o$o$2bob2o$3bo4bo!' > zoo.rle
printf '#N Block\rx = 2, y = 2\r2o$2o!\r\n\r' > mac.rle
printf '%s\r' '#N Glider' 'x = 3, y = 3, rule = B3/S23' 'obo$b2o$' 'bo!' >> mac.rle
cp mac.rle before

while read -r expected arguments; do
  "$PROGRAM" $arguments > guide
  if [ "$(cksum < guide | cut -d ' ' -f 1)" != "$expected" ]; then
    echo "the guide to $arguments has changed"
    cat guide
    exit 1
  fi
done << END
3067154288 B2/S0
1810953409 B2/S0 -w 27 -g 39 -c zoo.rle
3223796836 B36/S23
3751774835 B345678/S45678 -s 586 -w 1
2042152594 B345678/S45678
3127270719 B3/S23 -w 3 -c mac.rle
END
cmp before mac.rle
