# Odds for Odd Dice

Estimates how often an oddly shaped die lands on each face, by simulating throws onto a table.
