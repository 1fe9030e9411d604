#!/bin/sh
# The owner's examples of a collection, in order. Their guides are in collection/.
set -e
guides=$(dirname "$0")/collection

expect_guide() {
  name=$1
  shift
  "$PROGRAM" "$@" > guide
  diff "$guides/$name.txt" guide
}

expect_guide first_hunt B37/S13 -c zoo.rle
cmp zoo.rle - << 'END'
#N Selenonympha crassiceps
x = 6, y = 3, rule = B37/S13
obo$2bob2o$obo!
#N Micronympha flavipennis
x = 4, y = 5, rule = B37/S13
2bo$2b2o$2bo$o$o!
END

cp zoo.rle before
expect_guide another_rule B3/S1367 -c zoo.rle
expect_guide first_hunt_again B37/S13 --collection zoo.rle
cmp before zoo.rle

printf '%s\r\n' '#N Copperhead' '#C From Golly' 'x = 8, y = 12, rule = B3/S23' \
  'b2o2b2o$3b2o$3b2o$obo2bobo$o6bo2$' 'o6bo$b2o2b2o$2b4o2$3b2o$3b2o!' '' > mine.rle
cat >> mine.rle << 'END'
x = 2, y = 2, rule = Life
2o$2o!
#C A convoy, heading north
x = 13, y = 7, rule = B3/S23
8b3o$8bo2bo$b3o4bo$o2bo4bo3bo$3bo4bo$3bo5bobo$obo!
   x=0,y=0
   2$3bb2o$3b2ob2o$3bb4o$3b2b2o!
x = 0, y = 0
END
printf '!' >> mine.rle
expect_guide from_golly B3/S23 -w 3 -c mine.rle
cp mine.rle before
expect_guide from_golly_again B3/S23 -w 3 -c mine.rle
cmp before mine.rle

cat > limits.rle << 'END'
x = 9, y = 14, rule = B36/S23
bo$bo$bo3$3bo$2b2o$bobo$3o2$6b3o$5bobo$5b2o$5bo!
x = 5, y = 61, rule = B3/S23
b4o$o3bo$4bo$o2bo54$o2bo$4bo$o3bo$b4o!
x = 1, y = 1
4000000000o!
x = 12, y = 3, rule = B3/S23
obo7b2o$b2o7b2o$bo!
x = 62, y = 3, rule = B3/S23
obo56bobo$b2o57b2o$bo58bo!
END
expect_guide limits B36/S23 -w 1 -g 1 -p 47 -c limits.rle
