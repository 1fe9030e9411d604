#!/bin/sh
# Pins whole guides by their checksums. A new case goes under the heading for what it shows, and a
# case that fails prints its guide and its checksum.
#
# Each checksum is of a guide that the owner gave, or of one from a build that tried every clump and
# wide group of each census, stirring or not.
set -e

expect_guide() {
  expected=$1
  shift
  "$PROGRAM" "$@" > guide
  found=$(cksum < guide | cut -d ' ' -f 1)
  if [ "$found" != "$expected" ]; then
    cat guide
    echo "the guide to $* has changed, and its checksum is now $found"
    exit 1
  fi
}

# Does the same for a command that has to leave its collection, zoo.rle, as it was.
expect_guide_and_no_gain() {
  cp zoo.rle before
  expect_guide "$@"
  cmp before zoo.rle
}

# Rules
expect_guide 2590018920 B3/S23
expect_guide 3223796836 B36/S23
expect_guide 2745415229 B37/S23
expect_guide 1314946988 B3678/S34678 -w 6000
expect_guide 2464353868 B368/S245
expect_guide 633262285 B38/S135
expect_guide 3067154288 B2/S0
expect_guide 1323135704 B34/S34
expect_guide 1768372563 B3/S12345
expect_guide 1965276070 B2/S
expect_guide 2089438283 B2/S -w 500 -s 7
expect_guide 1654591289 B25/S4 -w 500
expect_guide 633168834 B35678/S5678 -w 500
expect_guide 2352566399 B1357/S1357 -w 200
expect_guide 2071150703 B45678/S2345 -w 500
expect_guide 1883933196 B/S -w 1 -g 1

# Generations and periods
expect_guide 3889847796 B36/S125 -g 77
expect_guide 1056915067 B3/S23 -g 1
expect_guide 1481997636 B3/S23 -g 14 -p 3
expect_guide 3072007261 B38/S238 -w 60 -g 9000 -s 3
expect_guide 530880371 B36/S23 -w 500 -p 47
expect_guide 2165562737 B368/S245 -w 500 -p 100000
expect_guide 2136896790 B3678/S34678 -w 500 -g 1503 -p 1000

# Fates
expect_guide 1422854025 B3/S -w 50
expect_guide 2042152594 B345678/S45678
expect_guide 3751774835 B345678/S45678 -s 586 -w 1
expect_guide 3985215620 B345678/S45678 -s 586 -w 1 -g 27
expect_guide 2313960523 B345678/S45678 -s 586 -w 1 -g 38

# Seeds
expect_guide 86073489 B3678/S34678 -s 5,13,24-26
expect_guide 1055868402 B36/S23 -w 50 --seed 9-9,2,0-1
expect_guide 3373363239 B3/S2 -w 3 -s 9-11
expect_guide 1368062057 B3/S23 -w 1 -s 18446744073709551613-18446744073709551615,0

# A list that's refused gets no guide.
for arguments in '-s 1,9-7' '-s 1,,2' '-w 1 -s 0-18446744073709551615'; do
  code=0
  "$PROGRAM" B3/S23 $arguments > guide 2> message || code=$?
  test $code = 2
  test ! -s guide
  grep -q -e --seed message
done

# Collections

# One that's missing gains the finds, which the next hunts then try.
expect_guide 3085287213 B37/S13 -c zoo.rle
cmp zoo.rle - << 'END'
#N Selenonympha crassiceps
x = 6, y = 3, rule = B37/S13
obo$2bob2o$obo!
#N Micronympha flavipennis
x = 4, y = 5, rule = B37/S13
2bo$2b2o$2bo$o$o!
END
expect_guide_and_no_gain 3793826641 B3/S1367 -c zoo.rle
expect_guide_and_no_gain 2622951394 B37/S13 --collection zoo.rle

# This one has one of the two creatures that a list of seeds finds, and gains the other.
printf '%s\n' '#N Block' 'x = 2, y = 2' '2o$2o!' 'x = 6, y = 3, rule = B37/S13' 'obo$2bob2o$obo!' \
  > zoo.rle
cp zoo.rle grown
printf '%s\n' '#N Micronympha flavipennis' 'x = 4, y = 5, rule = B37/S13' '2bo$2b2o$2bo$o$o!' \
  >> grown
expect_guide 2480267195 B37/S13 -w 1000 -s 4,1 -c zoo.rle
cmp grown zoo.rle

# These patterns are pasted in from Golly, or typed loosely.
printf '%s\r\n' '#N Copperhead' '#C From Golly' 'x = 8, y = 12, rule = B3/S23' \
  'b2o2b2o$3b2o$3b2o$obo2bobo$o6bo2$' 'o6bo$b2o2b2o$2b4o2$3b2o$3b2o!' '' > zoo.rle
cat >> zoo.rle << 'END'
x = 2, y = 2, rule = Life
2o$2o!
#C A convoy, heading north
x = 13, y = 7, rule = B3/S23
8b3o$8bo2bo$b3o4bo$o2bo4bo3bo$3bo4bo$3bo5bobo$obo!
   x=0,y=0
   2$3bb2o$3b2ob2o$3bb4o$3b2b2o!
x = 0, y = 0
END
printf '!' >> zoo.rle
expect_guide 323340568 B3/S23 -w 3 -c zoo.rle
expect_guide_and_no_gain 1514536956 B3/S23 -w 3 -c zoo.rle

# These lines end in carriage returns.
printf '#N Block\rx = 2, y = 2\r2o$2o!\r\n\r' > zoo.rle
printf '%s\r' '#N Glider' 'x = 3, y = 3, rule = B3/S23' 'obo$b2o$' 'bo!' >> zoo.rle
expect_guide_and_no_gain 3127270719 B3/S23 -w 3 -c zoo.rle

# These patterns are near the limits on size and period.
cat > zoo.rle << 'END'
x = 9, y = 14, rule = B36/S23
bo$bo$bo3$3bo$2b2o$bobo$3o2$6b3o$5bobo$5b2o$5bo!
x = 5, y = 61, rule = B3/S23
b4o$o3bo$4bo$o2bo54$o2bo$4bo$o3bo$b4o!
x = 1, y = 1
4000000000o!
x = 12, y = 3, rule = B3/S23
obo7b2o$b2o7b2o$bo!
x = 62, y = 3, rule = B3/S23
obo56bobo$b2o57b2o$bo58bo!
END
expect_guide 2027980488 B36/S23 -w 1 -g 1 -p 47 -c zoo.rle

# This ship is never one clump, and the hunt sees it too.
printf '%s\n' '#N Wide ship, heading west' 'x = 9, y = 6, rule = B2/S0' \
  '3bo4bo$2bob2o$o$o$2bob2o$3bo4bo!' > zoo.rle
expect_guide 1810953409 B2/S0 -w 27 -g 39 -c zoo.rle

# These two species would have the same name.
cat > zoo.rle << 'END'
x = 12, y = 18
10bo$11bo$7bo3bo$9bo$8bo$7bo$6bo$o4bo3$o4bo$6bo$7bo$8bo$9bo$7bo3bo
$11bo$10bo!
x = 7, y = 15
2bo$4bo$o5bo$6bo2$bo$5bo$6bo$6bo3$2bo2bo$6bo$6bo$5bo!
END
expect_guide_and_no_gain 3133275709 B2/S -w 1 -g 1 -c zoo.rle

# These two travelers touch in every phase, so they're one creature.
printf '%s\n' 'x = 12, y = 8' '6bo$8bo$3bo4bo$4o2bo4bo$b10obo$b10obo$4o7bo$3bo!' > zoo.rle
expect_guide_and_no_gain 379195576 B258/S4567 -w 1 -g 1 -c zoo.rle

# With birth on 1 nothing travels, but the patterns are still counted.
printf '%s\n' 'x = 3, y = 3' 'obo$b2o$bo!' > zoo.rle
expect_guide_and_no_gain 3419962979 b31s -w 5 -g 40 -s 007 -c zoo.rle

# With birth on 0 the file isn't even read.
echo 'not a pattern' > zoo.rle
expect_guide_and_no_gain 131139554 B03/S23 -c zoo.rle
