# Notes

## Open questions
- Should a number in the pattern of cuts move onto its board's section even if it covers no other?
  It's at the middle of the board's whole length, so in a thin log that bows far to one side, it can
  be beside the wood that's shown. The ticket says that none moves where none overlap, so it stays.

## Rules that must always hold
1. The base of the log shows exactly one ring for each year. Each can be counted in its picture,
   unless the label says to count them in the core.
2. Neighboring faces show the same wood, separated only by the saw's thickness.
3. No wood ends up in two boards.
4. A knot is called loose only where the trunk grew around a branch that was already dead.
5. A length that's called knot-free has no knot in it, not even a pin.
6. Every board is shown once, sorted by ring angle and then by longest knot-free length. Ties go
   by number.
7. A knot lies in no ring earlier than the year that its branch was born, or later than the year
   that it was shed, anywhere across its width. It runs out to that last ring, or to the bark.
8. Every sawn piece either gives boards or is one slab. Without `edge`, it's a board just when it
   has wood on both faces along one unbroken stretch of at least 300 mm, or half the log's length if
   that's less. With `edge`, it's a slab just when no allowed stretch and row fit in it.
9. An edged board is ripped to a stock width and a trimmed length, and has no bark or air in it.
   That's judged right through its piece, every 10 mm along and to within a millimeter across.
10. No other allowed stretch and row would get more volume from an edged board's piece.
11. A knot that's thicker than the `pins` limit anywhere in a board is counted in it, and is sound
    or loose just as it would be without `pins`. Any other is a pin, with no count and no mark.
12. Without `pins`, every knot in a board is counted and marked. With it, only the counts and the
    marks change.
13. A log with a few branches is graded in seconds, with no knot missed and none in a clear length.
14. An edged board that isn't square has the same sizes, grade and faces, whichever side it was sawn
    from. Its faces are its broad sides.
15. Every board's end shows its wood, on its card and in the pattern of cuts.
16. No number in the pattern of cuts covers another, and the label counts any that are left out.

## Other rules
- A good, fair or lean year is 5, 3 or 1.2 mm wide, give or take a quarter by the seed. Widths are
  those of an upright trunk at its base.
- A leaning conifer has its wide rings under the lean, and a broadleaf tree above it. The log bows.
- A log is 100 to 30,000 mm long, at most 5,000 years old and 6,000 mm in radius, and leans at most
  45 degrees. A ring is 0.05 to 50 mm wide, and a kerf at most 20 mm. A number that's out of range
  is refused, with its range.
- A tree is refused if it tapers to nothing within the log. A branch is refused if it's above the
  log, is born before the tree was that tall, or is so low that its knot would hide rings in the
  base.
- A branch that `died 20` lived through all of year 20, so its knot is loose from ring 21 outward.
- A slab is counted, but not listed, numbered or drawn. Cuts that make no board are refused.
- For an unedged board's stretch and its clear length alike, a face is judged every 10 mm from the
  base, and at the log's last whole millimeter. Wood of any width will do, but it may be missed if
  it's narrower than a 64th of the piece and not opposite the pith. The owner wants that search to
  stay. In a stretch, knots count as wood, sound or loose.
- If bark parts the wood of a stretch into several widths, the row is centered in the widest, or the
  leftmost of those. It may be half a hundredth of a millimeter left of center.
- A width that `edge` gives twice counts toward its 12, and changes nothing else.
- An edged board is graded by its own wood alone. If none of it is clear, `between` gives the height
  of its lower end twice.
- The log's two diameters are printed in whole millimeters, with halves up. Its volume is worked out
  from the exact ones.
- The pattern of cuts shows the same section of each board as its end does, since in a bowed log
  there may be no wood at that place in the base.
- A board's number is at the middle of its wood, taken over its whole length. If it would cover
  another's digits there, it takes the nearest free place where it's all on that board's section,
  in the direction that it moved. The boards with the least room choose first, and then the lowest
  numbers. One that has a place isn't moved again to make room for another.
- A piece that the saw has used up gives no more boards, from any side. Asking for one is refused,
  and `x all` takes none.
- Both faces of a board are seen from the same side, the top or the left, so that neighbors line up.
  Its edges aren't drawn, and nor are offcuts.
- A board's knot counts as loose if it's loose anywhere in that board. A board that only touches a
  knot, or its loose part, doesn't have it. Any sliver of it counts, down to a thousandth of a
  millimeter, even if it's too small to see.
- A pin is judged by the part of the knot that's in the board's wood. What the branch grew to in the
  bark, or beyond the board's faces, edges or ends, doesn't count.
- A clear length has wood on both faces, though its edges may have bark. A knot that's buried
  between the faces ends it too. It's in whole millimeters, and errs on the short side.
- A board's angle is the average over all of its wood, to within about a degree. It's then rounded
  to 5 degrees, so that the clear length decides between boards that a sawyer would call alike.
- A board is flat below 30 degrees and quarter from 60. Between them it's rift, or mixed if more
  than a 16th of its wood is below 15 degrees.
- The view of the base takes in the whole log as seen from that end, with its bow and its swellings,
  as the pattern of cuts does. The pattern is always 760 pixels wide.
- The base's 3 pixels are for the places where waves squeeze a ring. Elsewhere on its narrow side,
  the thinnest ring has about 3.4.
- The core widens thin rings so that they can be counted.
- `--scale` is from 0.01 to 20. A picture that could be over 250 megapixels, with its base, is
  refused. That happens as soon as the boards so far are too many, so it may come before cuts are
  refused for making no board.
- The picture replaces any file of its name, except the tree file or the cuts file.
- The exit code is 1 for a mistake in a file, which is named with its line; 2 for a bad command, an
  unreadable file or too large a picture; and 3 if the output couldn't be written.
