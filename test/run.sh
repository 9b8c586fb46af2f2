#!/bin/sh
# Tries the built program on the sample dice.
set -eu
. "$(dirname "$0")/helpers.sh"

for die in "$dice"/*.die; do
  "$PROGRAM" "$die" > report
  grep -q 'Real materials may behave differently' report
  test "$(counts < report | awk '{ total += $1 } END { print total }')" = 10000
  expect_count '(unsettled)' 0 0

  # Only the built program has real vector instructions to compare with the plain version.
  expect_same_when_plain "$die"
done

# A fair die's counts pass a chi-squared test, whose limit is exceeded once in a thousand times.
expect_fair() {
  "$PROGRAM" "$dice/$1" --throws 60000 > report
  counts < report | sed '$d' | awk -v die="$1" -v faces="$2" -v limit="$3" '
    { expected = 60000 / faces; score += ($1 - expected) ^ 2 / expected }
    END { if (NR != faces || score > limit) { print die " is unfair: " score; exit 1 } }'
}

expect_fair cube.die 6 20.5
expect_fair d12.die 12 31.3

# The plain version leaves the same throws unsettled.
options='-n 3000 --seed 9 --bounce 0.9 --friction 0.1 --max-steps 2000'
"$PROGRAM" "$dice/crystal.die" $options > report
expect_same_when_plain "$dice/crystal.die" $options
expect_count '(unsettled)' 1 3000
