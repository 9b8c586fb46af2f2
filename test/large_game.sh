#!/bin/sh
# A game has no limit on its results or tables.
set -eu
. "$(dirname "$0")/helpers.sh"

# A die with about 2,000 faces, each of which is a result of its own.
awk 'BEGIN {
  for (corner = 0; corner < 1000; corner++) {
    z = (2 * corner + 1) / 1000 - 1; angle = 2.399963 * corner; radius = sqrt(1 - z * z)
    printf "c%d %.6f %.6f %.6f\n", corner, radius * cos(angle), radius * sin(angle), z
  }
}' > ball.die
"$PROGRAM" ball.die -n 1 --max-steps 1 |
  sed -n '/(unsettled)/d; s/ (.*//; s/.*% to .*%  //p' | awk '{ print "result r" NR " 1000000: " $0 }' > ball.game
results=$(wc -l < ball.game)
test "$results" -gt 1500
"$PROGRAM" ball.die --game ball.game -n 20 --max-steps 3200 > report
test "$(grep -c '  r[0-9]*$' report)" = "$results"

# On each of many tables, the results, the rerolled and the unsettled throws add up to all of them.
awk 'BEGIN {
  print "result tip 1: tip I J, tip H I\nreroll: A B F, D E I\nresult other 3: *"
  for (table = 0; table < 1000; table++) print "table t" table, table % 11 / 10, table % 7 / 4
}' > tables.game
"$PROGRAM" "$dice/crystal.die" --game tables.game -n 50 --max-steps 2000 | awk '
  /(within|too high|too low|unsure) +(tip|other)$/ { total += $1 }
  /^Rerolled:/ { total += $2 }
  /^Unsettled:/ { whole += (total + $2 == 50); total = 0 }
  END { exit whole != 1000 }'
