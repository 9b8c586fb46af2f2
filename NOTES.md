# Notes

## Open questions
- SPEC.md says that a die "lands on" a face. That's taken to mean the face that's down, against the
  table, since a wedge or a crystal may have no face on top.

## Rules that must always hold
1. Every throw is counted once, either for the face that it rests on or as unsettled.
2. A seed gives exactly the counts of the plain version, which rolls one die at a time.
3. A throw is only counted for a face that the die would stay on.
4. The table only pushes a die that touches it, and never makes it livelier.
5. A fair die comes out fair, and a share's margin of error is honest.
6. A shape that isn't a convex solid is refused, and not thrown as some other shape.
7. Every report says that real materials may behave differently.
