#!/bin/sh
# A seed's counts mustn't change from one build to the next, however the lanes are tuned.
set -eu
. "$(dirname "$0")/helpers.sh"

# Takes each face's count and then the unsettled throws, followed by a die and its options.
expect_counts() {
  expected=$1 die=$2
  shift 2
  found=$("$PROGRAM" "$dice/$die" "$@" | counts | xargs)
  if [ "$found" != "$expected" ]; then
    echo "$die $*: expected $expected, but found $found"
    exit 1
  fi
}

expect_counts '1440 109 2348 65 2106 113 1154 36 1040 3 0 0 0 498 1088 0' crystal.die
expect_counts '1795 1020 1115 1105 1045 980 1064 1876 0' barrel.die --bounce 0 --friction 2
expect_counts '1929 0 10 1736 535 0 4 14 88 10 37 0 0 0 0 229 695 2672 2041 0' awkward/gem.die
expect_counts '1041 427 1061 395 374 378 384 392 5548' awkward/lens.die --max-steps 6000
expect_counts '237 62 248 67 75 50 69 66 126' awkward/lens.die --throws 1000 --friction 0.02
expect_counts '3453 3310 3237 0' awkward/spindle.die
expect_counts '0 0 0 0 0 0 0 0 0 0 20' awkward/chip.die --throws 20 --friction 0
expect_counts '4730 214 0 0 0 0 0 0 0 0 0 0 0 0 0 0 5056 0' \
  awkward/blade.die --seed 3 --bounce 0.7 --friction 0.2
expect_counts \
  '298767 20771 468627 12353 426227 24030 217921 6356 211859 1081 0 0 0 93083 218925 0' \
  crystal.die --throws 2000000
