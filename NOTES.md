# Notes

## Rules that must always hold
1. The base of the log shows exactly one ring for each year. Each can be counted in its picture,
   unless the label says to count them in the core.
2. Neighboring faces show the same wood, separated only by the saw's thickness, and no wood ends up
   in two boards.
3. A knot is called loose only where the trunk grew around a branch that was already dead.
4. A knot lies in no ring earlier than the year that its branch was born, or later than the year
   that it was shed, anywhere across its width. It runs out to that last ring, or to the bark.
5. No knot in a board is missed, and a length that's called knot-free has none in it, not even a
   pin. Even so, a log with a few branches is graded in seconds.
6. Every knot in a board is counted and marked, unless `pins` is given and the knot is nowhere
   thicker than that limit in the board. Such a pin has no count and no mark. `pins` changes nothing
   else, not even which knots are sound or loose.
7. Every sawn piece either gives boards or is one slab. Without `edge`, it's a board just when it
   has wood on both faces along one unbroken stretch of at least 300 mm, or half the log's length if
   that's less. With `edge`, it's a slab just when no allowed stretch and row fit in it.
8. An edged board is ripped to a stock width and a trimmed length, and has no bark or air in it.
   That's judged right through its piece, every 10 mm along and to within a millimeter across. No
   other allowed stretch and row would get more volume from that piece.
9. An edged board that isn't square has the same sizes, grade and faces, whichever side it was sawn
   from. Its faces are its broad sides.
10. Every board is shown once, sorted by ring angle and then by longest knot-free length. Ties go
    by number.
11. Every board's end shows its wood, on its card and in the pattern of cuts.
12. No number in the pattern of cuts covers another, and the label counts any that are left out.

## Other rules
### The tree
- A good, fair or lean year is 5, 3 or 1.2 mm wide, give or take a quarter by the seed. Widths are
  those of an upright trunk at its base.
- A leaning conifer has its wide rings under the lean, and a broadleaf tree above it.
- A log is 100 to 30,000 mm long, at most 5,000 years old and 6,000 mm in radius, and leans at most
  45 degrees. A ring is 0.05 to 50 mm wide, and a kerf at most 20 mm. A number that's out of range
  is refused, with its range.
- A tree is refused if it tapers to nothing within the log. A branch is refused if it's above the
  log, or is born before the tree was that tall.

### Sawing and edging
- A piece that the saw has used up gives no more boards, from any side. Asking for one is refused,
  and `x all` takes none. Cuts that make no board are refused.
- For an unedged board's stretch and its clear length alike, a face is judged every 10 mm from the
  base, and at the log's last whole millimeter. Wood of any width will do, but it may be missed if
  it's narrower than a 64th of the piece and not opposite the pith. In a stretch, knots count as
  wood, sound or loose.
- If bark parts the wood of a stretch into several widths, the row is centered in the widest, or the
  leftmost of those. It may be half a hundredth of a millimeter left of center.
- A width that `edge` gives twice counts toward its 12, and changes nothing else.

### Grading
- A board's knot counts as loose if it's loose anywhere in that board. A board that only touches a
  knot, or its loose part, doesn't have it. Any sliver of it counts, down to a thousandth of a
  millimeter, even if it's too small to see.
- What a branch grew to in the bark doesn't count toward the `pins` limit.
- A clear length has wood on both faces, though its edges may have bark. A knot that's buried
  between the faces ends it too. It's in whole millimeters, and errs on the short side. If none of
  an edged board is clear, `between` gives the height of its lower end twice.
- A board's angle is the average over all of its wood, to within about a degree. It's then rounded
  to 5 degrees, so that the clear length decides between boards that a sawyer would call alike.
- The log's two diameters are printed in whole millimeters, with halves up. Its volume is worked out
  from the exact ones.

### The picture
- Both faces of a board are seen from the same side, the top or the left, so that neighbors line up.
  Its edges aren't drawn, and nor are offcuts or slabs.
- A board's number is at the middle of its wood, taken over its whole length. If it would cover
  another's digits there, it takes the nearest free place where it's all on that board's section,
  in the direction that it moved. The boards with the least room choose first, and then the lowest
  numbers. One that has a place isn't moved again to make room for another.
- The view of the base takes in the whole log as seen from that end, with its bow and its swellings,
  as the pattern of cuts does. The pattern is always 760 pixels wide.
- The base's 3 pixels are for the places where waves squeeze a ring. Elsewhere on its narrow side,
  the thinnest ring has about 3.4.
- The core widens thin rings so that they can be counted.

### The command
- `--scale` is from 0.01 to 20. A picture that could be over 250 megapixels, with its base, is
  refused. That happens as soon as the boards so far are too many, so it may come before cuts are
  refused for making no board.
- The picture replaces any file of its name, except the tree file or the cuts file.
- The exit code is 1 for a mistake in a file, which is named with its line; 2 for a bad command, an
  unreadable file or too large a picture; and 3 if the output couldn't be written.
