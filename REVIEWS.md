# Reviews

## 2027-01-08, a second look (57d6587)
One bug: a small log can take many minutes. No wrong tally, panic or lost file was found. The code
hasn't changed since the review below, so its bug is still there too.

### Bug: a log with two branches is still running after 15 minutes
Saw this tree with `saw top 50 x all`:

    species oak
    length 1200
    years 30 good
    lean 10 toward 60
    branch at 300 facing 270 diameter 30 rise 70 born 27
    branch at 500 facing 270 diameter 120 rise 30 died 10

- **Right answer:** a tally and a picture in seconds. Every number is in range, and with `seed 1`,
  or `rise 65` for the first branch, it takes about 2 s.
- **What it did:** it kept one core busy until I stopped it at 15 minutes, with nothing printed and
  no picture saved.

Here is a second case, which did finish, after 8 minutes of processor time:

    species walnut
    length 3000
    taper 50
    seed 796
    lean 5 toward 45
    rings 5 5 5 5 5 5 5 5 5 5 5 5 5 5 5 5 5 5 5 5
    whorl 6 at 600 facing 0 diameter 20 rise 45 born 4 died 5 shed 5
    whorl 1 at 3000 facing 0 diameter 50 rise 20 born 18 died 18
    whorl 1 at 300 facing 45 diameter 20 rise 70 born 20 died 20
    whorl 4 at 300 facing 45 diameter 20 rise 45 born 14
    whorl 2 at 1000 facing 30 diameter 100 rise 70 born 6
    whorl 1 at 500 facing 45 diameter 100 rise 0 born 3 died 3

Its cuts are these, and `--scale 0.02` doesn't help:

    kerf 20
    turn -90
    cut top at 25 as a
    saw top 50 x all
    load a
    cut right at 3 as b
    saw right 25 x all
    load b
    saw bottom 25 x all

It's rare: 2 of about 3,500 random logs ran for minutes, though 1,400 of them were made to provoke
it. Both have a late branch with `rise 70` just under a thick limb.

### For the owner to decide
- **A board that's thicker than it's wide is graded and drawn by its narrow sides.** Take
  `length 1000` and `years 40 fair`, with `edge 25`, `cut top at 90` and `saw top 75`. Board 3 is
  "10 flat" and comes last, though its rings are at 80 degrees to its broad sides, as in a
  quarter-sawn board. Those sides aren't drawn.
- **`shed` needs `died`,** though README.md says that any of a branch's last four parts can be left
  out. `branch at 500 facing 0 diameter 20 shed 20` is refused, with a clear message.
- **A low branch can be refused though it would miss the base.** It's judged as if it were full
  grown at the pith. `branch at 100 facing 0 diameter 120 rise 60`, in 30 fair years, "would cut
  through the base of the log", though it starts as a point and climbs faster than it widens.
- **A branch line that's given twice is two knots** in the tally, with no warning.
- **A run that's interrupted while it saves leaves a hidden file** beside the picture, named
  `.NAME.….saving~`. The old picture is kept, and the next save to that name clears it away.

### What I tried
- 900 random logs with round numbers, so that cuts meet knots and rings exactly, split into three
  pieces and sawn from several sides. The 676 that gave boards, 15,000 in all, were sawn again with
  the log and its cuts turned by right angles, the tree's lines reversed and another scale. In 43,
  the tally changed: by one step of angle, between rift and mixed, or by a millimeter of clear
  length. In one of those, an edged board gained a knot that it grazes by a hundredth of a
  millimeter, which NOTES.md allows.
- 2,600 more logs, in a scratch copy that stops a runaway search. None of the 1,180 with ordinary
  whorls, rising 60 degrees or less, was stopped or took a minute.
- From the saved pictures alone: 95 cores each had one ring for each year, and with `kerf 0`, 87
  pairs of neighbors had the same pixels on their shared faces.
- By eye: pruned, late, one-year and steep branches, a turned quarter-sawn oak, and a bowed log
  that was edged from the left.
- Odd ways of writing numbers, two runs saving one picture at once, and a 134-megapixel picture,
  which took 1 GB.

## 2027-01-08, after pin knots (7a951cc)
One small bug, in the picture. No wrong tally, panic or lost file was found.

### Bug: an unedged board from the outside of a bow has no end grain
Saw this tree with `saw top 25 x all`, at the default scale or at 0.3:

    species oak
    length 4900
    lean 12 toward 0
    years 50 fair

- **Right answer:** all 11 boards have an end. README.md says "Each board shows both faces, base
  downward, and its end grain", and the end is where an apprentice sees the ring angle.
- **What it did:** board 1 is tallied at 20 degrees, with 2,660 mm clear, and both of its faces are
  drawn. But the place for its end is blank. In the pattern of cuts, its number floats above the log
  with no board around it. The exit code is 0, with no warning.

### For the owner to decide
- **A board can be two separate sticks.** Board 11 above, from the inside of the bow, is a piece at
  the base and a scrap at the top, with about a meter of air between them. Add
  `branch at 4750 facing 180 diameter 20 died 30`, and the board is charged with a loose knot that's
  only in the scrap.
- **Thin boards' numbers hide each other in the pattern of cuts.** With `species oak`, `length 600`,
  `years 150 fair` and `saw top 10 x all`, most of the 70 numbers can't be read.
- **A pin ends a clear length, with no mark to say why** (the open question in NOTES.md). With
  `pins 6`, a 1,200 mm board with one 4 mm knot halfway up has 0 sound, 0 loose and 598 mm clear.
- **A dead twig inside a living limb is tallied loose,** as README.md says. The board gets a red
  mark, though both faces show just one sound knot.
- **"Errs on the short side" has no bound.** Where a board grazes a branch with `rise 70`, the
  knot's mark ran up to 65 mm past any of it that I could find. A clear length can lose that much.
- **Recovery can pass 100%,** since the log is scaled without its swellings. I only saw that in a
  freak: a 146 mm log with ten 300 mm branches gave "190% of the log".

### What I tried
- 850 random trees and cuts, all with `pins`, about half edged and a third with freak shapes. A
  caller that isn't committed compared the grades of about 30,000 knots in boards with places
  sampled in each knot. No knot or loose part was missed, none lay outside its mark, and none that
  was over the limit was called a pin. Angles agreed, and no edged board had bark at a judged height.
  The samples use the program's own solid wood, so they check the grading and not the wood's shape.
- In the ordinary trees, denser samples of the knots and loose parts that were counted but not found
  at first. They found all but two short knots, which I took for slivers.
- `pins` at its limits, at a knot's diameter and a hundredth under, twice, after a cut, as a piece's
  name and with odd numbers. Empty, swapped, binary and CRLF files, a used-up piece, 0.01 mm boards,
  and a stock width that fits exactly or misses by a hundredth.
- Inputs from pipes, a picture that's a link to an input or has a bad path, and a full output.
- Time: both largest logs take 35 s together, an oak with 500 crowded twigs 48 s, and a 12 m pine
  with 234 branches 23 s. Edged 1 mm veneer from that pine takes 27 s to be refused as too large.
