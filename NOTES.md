# Notes

## Open questions
- SPEC.md sorts boards "by ring angle and longest knot-free length", and gives no direction. The
  steepest rings come first, and then the longest clear length. The angle is an average over the
  board, rounded to 5 degrees, so that the length decides between boards that a sawyer would call
  alike.
- SPEC.md doesn't say when in its last year a branch dies. One that `died 20` lived through all of
  year 20, so its knot is loose from ring 21 outward.

## Rules that must always hold
1. The base of the log shows exactly one ring for each year.
2. Neighboring faces show the same wood, separated only by the saw's thickness.
3. No wood ends up in two boards.
4. A knot is called loose only where the trunk grew around a branch that was already dead.
5. A length that's called knot-free has no knot in it.
6. Every board is shown once, sorted by ring angle and then by longest knot-free length.
