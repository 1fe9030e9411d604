#!/bin/sh
# Making the hunt faster mustn't change a guide. These checksums are from a build that tried every
# clump and wide group of each census, stirring or not.
set -e

while read -r expected arguments; do
  found=$("$PROGRAM" $arguments | cksum | cut -d ' ' -f 1)
  if [ "$found" != "$expected" ]; then
    echo "the guide to $arguments has changed"
    exit 1
  fi
done << END
2590018920 B3/S23
3223796836 B36/S23
2745415229 B37/S23
1314946988 B3678/S34678 -w 6000
2464353868 B368/S245
633262285  B38/S135
3067154288 B2/S0
1323135704 B34/S34
1768372563 B3/S12345
2089438283 B2/S -w 500 -s 7
1654591289 B25/S4 -w 500
633168834  B35678/S5678 -w 500
3889847796 B36/S125 -g 77
2352566399 B1357/S1357 -w 200
2071150703 B45678/S2345 -w 500
1883933196 B/S -w 1 -g 1
1056915067 B3/S23 -g 1
1481997636 B3/S23 -g 14 -p 3
3072007261 B38/S238 -w 60 -g 9000 -s 3
530880371  B36/S23 -w 500 -p 47
2165562737 B368/S245 -w 500 -p 100000
2136896790 B3678/S34678 -w 500 -g 1503 -p 1000
END
