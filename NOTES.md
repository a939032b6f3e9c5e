# Notes

## Open questions
- Is it enough that the base's rings can always be counted in the core? The view of the whole base
  is 760 pixels wide, so with `years 60 good` and `years 100 lean`, the lean rings blur together.
  It could grow with the tree instead, to about 3,500 pixels for that one.
- SPEC.md sorts boards "by ring angle and longest knot-free length", and gives no direction. The
  steepest rings come first, and then the longest clear length. The angle is an average over the
  board, rounded to 5 degrees, so that the length decides between boards that a sawyer would call
  alike.
- Should a plank's angle be a true average too? A piece that's at least four times as wide as it's
  thick is measured only on its faces and its middle, which can be 6 degrees out near the pith,
  before rounding. The owner's oak case needs that: it has 65 and 45 where the true averages would
  give 70 and 40.
- How much wood makes a face? Any will do now. So an outside piece that only nicks a knot's swelling
  is a board, with next to no clear length, and a clear length runs on while a face narrows to a
  point. A least width and length would make such pieces slabs.
- Should branches that pass through each other be refused? Each is tallied by its own years, but a
  face shows only the knot that a place is deepest in. So a dead twig that's wholly inside a living
  limb is tallied as loose, and never drawn.
- SPEC.md doesn't say when in its last year a branch dies. One that `died 20` lived through all of
  year 20, so its knot is loose from ring 21 outward.
- SPEC.md colors "each sawn face". That's taken to mean a board's two faces. Its edges aren't drawn,
  and nor are slabs and offcuts.
- SPEC.md sets no limits. The ones below keep a slip of the finger from using all of the memory.

## Rules that must always hold
1. The base of the log shows exactly one ring for each year.
2. Neighboring faces show the same wood, separated only by the saw's thickness.
3. No wood ends up in two boards.
4. A knot is called loose only where the trunk grew around a branch that was already dead.
5. A length that's called knot-free has no knot in it.
6. Every board is shown once, sorted by ring angle and then by longest knot-free length.
7. A knot lies in no ring earlier than the year that its branch was born, or later than the year
   that it was shed, anywhere across its width. It runs out to that last ring, or to the bark.

## Other rules
- A good, fair or lean year is 5, 3 or 1.2 mm wide, give or take a quarter by the seed. Widths are
  those of an upright trunk at its base.
- A leaning conifer has its wide rings under the lean, and a broadleaf tree above it. The log bows.
- A log is 100 to 30,000 mm long, at most 5,000 years old and 6,000 mm in radius, and leans at most
  45 degrees. A ring is 0.05 to 50 mm wide, and a kerf at most 20 mm. A number that's out of range
  is refused, with its range.
- A tree is refused if it tapers to nothing within the log. A branch is refused if it's above the
  log, is born before the tree was that tall, or is so low that its knot would hide rings in the
  base.
- A sawn piece with no wood on one of its faces is a slab, which is counted but not listed or
  numbered. Wood may be missed if it's under 10 mm long, or is narrower than a 64th of the piece and
  not opposite the pith. Cuts that make no board are refused.
- A piece that the saw has used up gives no more boards, from any side. Asking for one is refused,
  and `x all` takes none.
- Both faces of a board are seen from the same side, the top or the left, so that neighbors line up.
- A board's knot counts as loose if it's loose anywhere in that board. A board that only touches a
  knot, or its loose part, doesn't have it. Any sliver of it counts, down to a thousandth of a
  millimeter, even if it's too small to see.
- A clear length has wood on both faces, judged every 10 mm, though its edges may have bark. A knot
  that's buried between the faces ends it too. It's in whole millimeters, and errs on the short
  side.
- A board is flat below 30 degrees and quarter from 60. Between them it's rift, or mixed if part of
  it is flat.
- The core widens thin rings so that they can be counted.
- `--scale` is from 0.01 to 20. A picture that could be over 250 megapixels is refused.
- The picture replaces any file of its name, except the tree file or the cuts file.
- The exit code is 1 for a mistake in a file, which is named with its line; 2 for a bad command, an
  unreadable file or too large a picture; and 3 if the output couldn't be written.
