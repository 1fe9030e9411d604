#!/bin/sh
# The owner's examples of a list of seeds, with the checksums of the guides that the owner gave.
set -e

printf '%s\n' '#N Block' 'x = 2, y = 2' '2o$2o!' 'x = 6, y = 3, rule = B37/S13' 'obo$2bob2o$obo!' \
  > zoo.rle
cp zoo.rle grown
printf '%s\n' '#N Micronympha flavipennis' 'x = 4, y = 5, rule = B37/S13' '2bo$2b2o$2bo$o$o!' >> grown

while read -r expected arguments; do
  "$PROGRAM" $arguments > guide
  if [ "$(cksum < guide | cut -d ' ' -f 1)" != "$expected" ]; then
    echo "the guide to $arguments has changed"
    cat guide
    exit 1
  fi
done << END
86073489   B3678/S34678 -s 5,13,24-26
1055868402 B36/S23 -w 50 --seed 9-9,2,0-1
3373363239 B3/S2 -w 3 -s 9-11
1368062057 B3/S23 -w 1 -s 18446744073709551613-18446744073709551615,0
2480267195 B37/S13 -w 1000 -s 4,1 -c zoo.rle
END
cmp grown zoo.rle

for arguments in '-s 1,9-7' '-s 1,,2' '-w 1 -s 0-18446744073709551615'; do
  code=0
  "$PROGRAM" B3/S23 $arguments > guide 2> message || code=$?
  test $code = 2
  test ! -s guide
  grep -q -e --seed message
done
