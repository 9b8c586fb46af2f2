#!/bin/sh
# Tries the built program on the sample dice.
set -eu
. "$(dirname "$0")/helpers.sh"

for die in "$dice"/*.die; do
  "$PROGRAM" "$die" > report
  grep -q 'Real materials may behave differently' report
  test "$(counts < report | awk '{ total += $1 } END { print total }')" = 10000
  expect_count '(unsettled)' 0 0

  # Only the built program has real vector instructions to compare with the plain version.
  expect_same_when_plain "$die"
done

# A fair die's counts pass a chi-squared test, whose limit is exceeded once in a thousand times.
expect_fair() {
  "$PROGRAM" "$dice/$1" --throws 60000 > report
  counts < report | sed '$d' | awk -v die="$1" -v faces="$2" -v limit="$3" '
    { expected = 60000 / faces; score += ($1 - expected) ^ 2 / expected }
    END { if (NR != faces || score > limit) { print die " is unfair: " score; exit 1 } }'
}

expect_fair cube.die 6 20.5
expect_fair d12.die 12 31.3

# The plain version leaves the same throws unsettled.
options='-n 3000 --seed 9 --bounce 0.9 --friction 0.1 --max-steps 2000'
"$PROGRAM" "$dice/crystal.die" $options > report
expect_same_when_plain "$dice/crystal.die" $options
expect_count '(unsettled)' 1 3000

# A face that's easily tipped off gets its share, and at most 10 throws in 10,000 are unsettled.
expect_share() {
  "$PROGRAM" "$dice/awkward/$1" > report
  count=$(grep "%  $2\$" report | counts)
  if [ "$count" -lt "$3" ] || [ "$count" -gt "$4" ] || [ "$(counts < report | tail -n 1)" -gt 10 ]; then
    cat report
    exit 1
  fi

  "$PROGRAM" "$dice/awkward/$1" --plain | diff report -
}

expect_share shard.die 'A D G' 1400 1900
expect_share chip.die 'A F G' 1100 1500
expect_share blade.die 'A B G H' 400 800

for die in lens.die spindle.die; do
  "$PROGRAM" "$dice/awkward/$die" > report
  test "$(counts < report | tail -n 1)" -le 10
done

# The same limit holds for a spike that's about as slender as is accepted.
printf 'A -5 8.7 0\nB -5 -8.7 0\nC 10 0 0\nD 0 0 2950\n' | "$PROGRAM" - > report
test "$(counts < report | tail -n 1)" -le 10
