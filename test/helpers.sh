# What the scripts share. Each of them reads this file in, and runs in an empty folder, with the
# built program in $PROGRAM. These helpers keep the latest report there, in the file `report`.
dice=$(dirname "$0")/../dice

# Takes a die and its options. Standard input has the report, as far as the closing warning.
expect_report() {
  "$PROGRAM" "$@" > report < /dev/null
  { cat; echo; "$PROGRAM" "$1" -n 1 < /dev/null | tail -n 3; } | diff - report
}

# Reads a report with no game, and prints each face's count, and then the unsettled throws.
counts() {
  awk '$2 ~ /%$/ { gsub(",", "", $1); print $1 }'
}

# Takes a label in the latest report, and the fewest and the most throws that it may have.
expect_count() {
  count=$(grep "%  $1\$" report | counts)
  test "$count" -ge "$2" && test "$count" -le "$3" || { cat report; exit 1; }
}

# Takes the die and the options of the latest report, which the plain version has to give too.
expect_same_when_plain() {
  "$PROGRAM" "$@" --plain | diff report -
}
