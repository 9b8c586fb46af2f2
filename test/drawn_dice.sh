#!/bin/sh
# Only the built program has real vector instructions and threads. On drawn dice and tables, and any
# number of cores, they have to give the plain version's report.
set -eu

# Prints a die with its corners on a stretched ball. Takes a seed and the number of corners.
draw_die() {
  awk -v seed="$1" -v corners="$2" 'BEGIN {
    srand(seed)
    width = 10 + 8 * rand(); height = 10 + 8 * rand()
    for (corner = 0; corner < corners; corner++) {
      z = 2 * rand() - 1; angle = 6.2832 * rand(); radius = sqrt(1 - z * z)
      printf "c%d %.2f %.2f %.2f\n", corner, 10 * radius * cos(angle), width * radius * sin(angle), height * z
    }
  }'
}

seed=0
for corners in 6 11 12 12 12 16 17 40; do
  for options in '--max-steps 40000' '--bounce 0.8 --friction 0.1 --max-steps 5000' '--bounce 0 --friction 3 --max-steps 2500'; do
    seed=$((seed + 1))
    draw_die $seed $corners > drawn.die
    "$PROGRAM" drawn.die -n 1500 --seed $seed $options --plain > expected
    for cores in 1 3 8; do
      STET_CORES=$cores "$PROGRAM" drawn.die -n 1500 --seed $seed $options | diff expected - ||
        { cat drawn.die; exit 1; }
    done
  done
done
