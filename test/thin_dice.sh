#!/bin/sh
# Thin and slender dice spin fastest and have the most corners that nearly tie, so they strain the
# lanes' shortcuts. On any table, the built program has to give them the plain version's report.
set -eu

# Takes a seed, `ball` or `prism`, and how far to stretch it along each axis. A ball has a corner at
# each end of each axis, so that it's never refused as too thin.
draw_die() {
  awk -v seed="$1" -v kind="$2" -v a="$3" -v b="$4" -v c="$5" '
    function corner(x, y, z) { printf "c%d %.4f %.4f %.4f\n", count++, a * x, b * y, c * z }
    BEGIN {
      srand(seed)
      sides = 4 + seed % 7
      for (side = 0; side < sides; side++) {
        if (kind == "prism") {
          angle = 6.283185 * side / sides
          corner(cos(angle), sin(angle), -1); corner(cos(angle), sin(angle), 1)
        } else {
          z = 2 * rand() - 1; angle = 6.283185 * rand(); radius = sqrt(1 - z * z)
          corner(radius * cos(angle), radius * sin(angle), z)
        }
      }
      if (kind == "ball") for (end = -1; end <= 1; end += 2) {
        corner(end, 0, 0); corner(0, end, 0); corner(0, 0, end)
      }
    }'
}

seed=0
for stretch in '15 15 1' '180 180 1' '1 1 15' '1 1 120' '1 12 150'; do
  for kind in ball prism; do
    for options in '' '--bounce 0 --friction 3' '--bounce 0.2 --friction 3e38' \
        '--bounce 1 --friction 0.1 --max-steps 60000' '--friction 1e-30 --max-steps 20000'; do
      seed=$((seed + 1))
      draw_die $seed $kind $stretch > drawn.die
      "$PROGRAM" drawn.die -n 200 --seed $seed $options --plain > expected
      STET_CORES=$((1 + seed % 2)) "$PROGRAM" drawn.die -n 200 --seed $seed $options |
        diff expected - || { echo "--seed $seed $options"; cat drawn.die; exit 1; }
    done
  done
done
