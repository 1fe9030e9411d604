#!/bin/sh
# A guide depends on the seed, and not on how many cores made it.
set -e

if ! command -v taskset > /dev/null; then
  echo "it takes taskset to limit the cores" > "$SKIP_FILE"
  exit 0
fi

first_core=$(taskset -cp $$ | sed 's/.*: //; s/[-,].*//')
"$PROGRAM" B2/S0 --worlds 300 > all_cores
taskset -c "$first_core" "$PROGRAM" B2/S0 --worlds 300 > one_core
cmp all_cores one_core

"$PROGRAM" B2/S0 --worlds 300 --seed 2 > other_seed
test "$(grep Sightings all_cores)" != "$(grep Sightings other_seed)"
