#!/bin/sh
# These dice are hard to settle, and still have to leave at most 10 throws in 10,000 unsettled.
set -eu
. "$(dirname "$0")/helpers.sh"

expect_settles() {
  "$PROGRAM" "$1" > report
  expect_count '(unsettled)' 0 10
}

# A face that's easily tipped off gets its share.
expect_settles "$dice/awkward/shard.die"
expect_count 'A D G' 1400 1900
expect_same_when_plain "$dice/awkward/shard.die"

expect_settles "$dice/awkward/chip.die"
expect_count 'A F G' 1100 1500
expect_same_when_plain "$dice/awkward/chip.die"

expect_settles "$dice/awkward/blade.die"
expect_count 'A B G H' 400 800
expect_same_when_plain "$dice/awkward/blade.die"

expect_settles "$dice/awkward/lens.die"
expect_settles "$dice/awkward/spindle.die"

# A spike that's about as slender as is accepted.
printf 'A -5 8.7 0\nB -5 -8.7 0\nC 10 0 0\nD 0 0 2950\n' | expect_settles -

# A slender die that rocks on a short ridge, and two more like it.
expect_settles "$dice/awkward/roof.die"
expect_count 'C E F' 2600 2900
expect_count 'D E F' 2600 2900
expect_same_when_plain "$dice/awkward/roof.die"

printf 'A -10 0 0\nB 10 0 0\nC 0 1.9 0\nD 0 -1.9 0\nE -0.19 0 1.8\nF 0.19 0 1.8\n' > roof.die
expect_settles roof.die
printf 'A -10 0 0\nB 10 0 0\nC 0 0.15 0\nD 0 -0.15 0\nE -0.01 0 2\nF 0.01 0 2\n' > roof.die
expect_settles roof.die

# A die that often stops with its center right above an edge.
printf 'A 0 10 1\nB 20 10 0\nC 10 5 1\nD 10 10 0\n' > balanced.die
expect_settles balanced.die
expect_same_when_plain balanced.die

# A die that spins on a blunt point, and wobbles too much to be nearly still.
cat > top.die <<'END'
c0 -10.000000 0.000000 1.611795
c1 10.000000 0.000000 1.611795
c2 0.000000 36.945408 1.611795
c3 0.000000 -36.945408 1.611795
c4 -0.349290 0.000000 0.007522
c5 -0.261967 0.000000 0.004231
c6 -0.174645 0.000000 0.001880
c7 -0.087322 0.000000 0.000470
c8 0.000000 0.000000 0.000000
c9 0.087322 0.000000 0.000470
c10 0.174645 0.000000 0.001880
c11 0.261967 0.000000 0.004231
c12 0.349290 0.000000 0.007522
END
expect_settles top.die
