# The wedge should hit on two throws in five, not counting those that are thrown again.
result hit 2: A B C D
result miss 3: B C E, A B E
reroll: *
table felt 0.2 0.6
tolerance 3
