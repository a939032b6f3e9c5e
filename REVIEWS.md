# Reviews

## 2027-01-08, after pin knots (7a951cc)
One small bug, in the picture. No wrong tally, panic or lost file was found.

### Bug: an unedged board from the outside of a bow has no end grain
Saw this tree with `saw top 25 x all`, at the default scale or at 0.3:

    species oak
    length 4900
    lean 12 toward 0
    years 50 fair

- **Right answer:** all 11 boards have an end. README.md says "Each board shows both faces, base
  downward, and its end grain", and the end is where an apprentice sees the ring angle.
- **What it did:** board 1 is tallied at 20 degrees, with 2,660 mm clear, and both of its faces are
  drawn. But the place for its end is blank. In the pattern of cuts, its number floats above the log
  with no board around it. The exit code is 0, with no warning.

### For the owner to decide
- **A board can be two separate sticks.** Board 11 above, from the inside of the bow, is a piece at
  the base and a scrap at the top, with about a meter of air between them. Add
  `branch at 4750 facing 180 diameter 20 died 30`, and the board is charged with a loose knot that's
  only in the scrap.
- **Thin boards' numbers hide each other in the pattern of cuts.** With `species oak`, `length 600`,
  `years 150 fair` and `saw top 10 x all`, most of the 70 numbers can't be read.
- **A pin ends a clear length, with no mark to say why** (the open question in NOTES.md). With
  `pins 6`, a 1,200 mm board with one 4 mm knot halfway up has 0 sound, 0 loose and 598 mm clear.
- **A dead twig inside a living limb is tallied loose,** as README.md says. The board gets a red
  mark, though both faces show just one sound knot.
- **"Errs on the short side" has no bound.** Where a board grazes a branch with `rise 70`, the
  knot's mark ran up to 65 mm past any of it that I could find. A clear length can lose that much.
- **Recovery can pass 100%,** since the log is scaled without its swellings. I only saw that in a
  freak: a 146 mm log with ten 300 mm branches gave "190% of the log".

### What I tried
- 850 random trees and cuts, all with `pins`, about half edged and a third with freak shapes. A
  caller that isn't committed compared the grades of about 30,000 knots in boards with places
  sampled in each knot. No knot or loose part was missed, none lay outside its mark, and none that
  was over the limit was called a pin. Angles agreed, and no edged board had bark at a judged height.
  The samples use the program's own solid wood, so they check the grading and not the wood's shape.
- In the ordinary trees, denser samples of the knots and loose parts that were counted but not found
  at first. They found all but two short knots, which I took for slivers.
- `pins` at its limits, at a knot's diameter and a hundredth under, twice, after a cut, as a piece's
  name and with odd numbers. Empty, swapped, binary and CRLF files, a used-up piece, 0.01 mm boards,
  and a stock width that fits exactly or misses by a hundredth.
- Inputs from pipes, a picture that's a link to an input or has a bad path, and a full output.
- Time: both largest logs take 35 s together, an oak with 500 crowded twigs 48 s, and a 12 m pine
  with 234 branches 23 s. Edged 1 mm veneer from that pine takes 27 s to be refused as too large.
