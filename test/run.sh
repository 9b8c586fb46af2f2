#!/bin/sh
# Tries the built program, $PROGRAM, on the sample dice. It runs in an empty folder.
set -eu
dice=$(dirname "$0")/../dice

"$PROGRAM" "$dice/cube.die" > out
grep -q '8 corners' out
