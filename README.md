# Grain Inside the Log

An apprentice sawyer only gets to open each log once. This program lets you try a sawing pattern
first. You describe a tree's years and branches, and lay out the cuts. It grows the tree ring by
ring, knots and all, and then saws it, prints a tally of the boards and draws the faces of each.

## Sawing a first log
Build the program, and give it a tree file, a cuts file and a name for the picture. Run these from
the top of the project:

    $ stet build
    $ tmp/main examples/pine.tree examples/cant.cuts boards.ppm
    pine, 46 years, 1600 mm long: 8 boards and 0 slabs with a 3 mm kerf
    board  thick  angle  sawn     clear   between  sound  loose
        6     34     65  quarter    428   291-719     10      1
        5     34     55  mixed      484  747-1231      4      1
        7     34     40  mixed      440   288-728      1      3
        2     25     35  mixed      524  779-1303      1      2
        4     34     35  mixed      476  767-1243      1      2
        3     34     25  flat       476  782-1258      1      2
        8     34     25  flat       455   291-746      1      3
        1     25     20  flat       804  796-1600      0      1

That saves the picture as boards.ppm. A millimeter is one pixel, unless you say otherwise:

    tmp/main examples/oak.tree examples/quarter.cuts oak.ppm --scale 2

To saw a log of your own, copy two of the examples and change them. To ship the program, use
`stet release`, which also proves and tests it, and writes out/main.

## A sawyer's words
- The **pith** is the center of the trunk, where its first ring grew. The **base** is the end of the
  log that was nearest the ground, and heights are measured from it.
- The **kerf** is the thickness of the wood that the saw turns to dust at each cut.
- A board's **faces** are the two sides that its thickness is measured between. A **slab** is a sawn
  piece with too little wood to be a board, and a **cant** is a log that has been sawn square.
- A **knot** is the part of a branch that's inside the trunk. It's **sound** where the branch was
  alive, and **loose** where the trunk grew around it after it died. A **pin** is a very small knot.
- A **clear** length is a stretch of a board with no knot in it.
- A board is **flat** sawn if its rings run along its faces, at less than 30 degrees. It's
  **quarter** sawn if they stand across them, at 60 degrees or more. Between those it's **rift**
  sawn, or **mixed** if more than a 16th of its wood is below 15 degrees.

## Reading the tally and the picture
Boards are numbered as they come off the saw, and the tally has a row for each. `thick` is in
millimeters, `angle` is between the rings and the faces, and `sawn` is the name for that angle.
`clear` is the longest clear length, which lies `between` two heights. `sound` and `loose` count the
knots. The steepest rings are listed first, and then the longest clear length.

The picture has a core, which is a strip from pith to bark for counting the rings. Under that are
the base of the log, the pattern of cuts, and the boards in the tally's order. Each board shows both
faces, base downward, and its end grain. A strip beside it marks the clear length in green, sound
knots in yellow and loose ones in red.

## Describing a tree
A tree file has one statement on each line, and `#` begins a comment. Lengths are in millimeters,
with at most two decimal places. Directions are degrees clockwise from the top of the log, as it
lies with its base toward you. Only `length` and some years are needed.

    species larch           # or pine (the default), oak, cherry or walnut
    length 2000
    taper 12                # diameter lost in each meter of height; 10 by default
    lean 6 toward 90        # in degrees
    seed 3                  # another number gives other small irregularities

    years 15 good           # from the pith outward: good, fair or lean
    rings 0.8 0.6 1.1       # or each ring's own width
    years 20 fair

    branch at 1400 facing 10 diameter 40
    whorl 4 at 500 facing 45 diameter 18 rise 15 born 2 died 12 shed 20

A whorl is several like branches, evenly spaced. Any of a branch's last four parts can be left out,
except that `shed` needs `died`. `rise` is how many degrees it points upward (20 by default). It's
`born` when the tree reaches that height, unless you give a later year. `died` is its last living
year, and `shed` is the last year before the trunk healed over its stub. A branch that was pruned
alive, as in `died 15 shed 15`, leaves a knot that's sound all the way to its tip.

## Describing the cuts
A cuts file is written in the same way, and every cut runs the whole length of the log. A side is
top, bottom, left or right, and a distance is from the pith at the base, toward that side. The first
five lines here are settings. Each may be given once, in any order, before the first cut.

    kerf 3                  # the saw's thickness; 3 by default
    turn 30                 # roll the log clockwise
    edge 75 100 150         # edge the boards to these widths: 1 to 12 of them, from 20 to 2000
    trim 300                # with edge, lengths are multiples of this; 100 by default
    pins 6                  # don't count knots up to this diameter, which is from 1 to 20

    cut top at 0 as upper   # open a face, and name what falls away if you want it later
    saw top 25 x 2          # take boards of this thickness off that side
    load upper              # go on with another piece; the first one is called log
    saw bottom 40
    cut right at 60
    cut left at 60
    saw right 20 x all      # as many as fit; `saw right rest` makes one board of what's left

Boards keep their bark unless they're edged. An unedged piece is only a board if it has wood on both
faces along one unbroken stretch of at least 300 mm, or half the log's length if that's less. Any
other piece is a slab, and is only counted.

## Edging
With `edge`, each sawn piece is trimmed to one stretch of its length, and then ripped, or sawn
lengthwise, into a row of square-edged boards. Widths are whole millimeters, and `trim` is a
multiple of 10, up to 30,000.

    $ tmp/main examples/pine.tree examples/edged.cuts boards.ppm
    pine, 46 years, 1600 mm long: 6 boards and 0 slabs with a 3 mm kerf
    board  thick  wide  long  from  angle  sawn     clear   between  sound  loose
        5     57   100  1500     0     75  quarter    488  792-1280      1      2
        3     57   100  1500     0     65  quarter   1500    0-1500      0      0
        4     57   150  1500     0     55  mixed      435   284-719      9      2
        2     57   150  1500     0     50  mixed      470  761-1231      2      2
        6     57   200  1200     0     30  mixed      446   291-737      0      3
        1     57   100  1500     0     15  flat       467  786-1253      1      2
    log: 314 mm at the base and 289 at the top, 114.4 liters
    boards: 65.0 liters, 57% of the log
    clear: 26.8 liters, 23% of the log

- The stretch starts `from` a multiple of 10 mm above the base. It's at least 300 mm long, or half
  the log's length if that's less.
- Neighbors in the row are a kerf apart, and its outer edges need none. All of it is wood or knots,
  right through its thickness. That's judged every 10 mm along, and to within a millimeter across.
- The stretch and row are those with the greatest volume. A tie goes to the longest stretch, then
  the lowest, then the fewest boards, then the widest board, the next widest, and so on.
- The row is centered in the width that's wood all along the stretch, and its boards go from widest
  to narrowest, left to right as faces are drawn. A piece that gives no board is one slab.

Boards are numbered piece by piece, and then from the left. Each is graded by its own wood alone,
though `between` still gives heights from the log's base. The picture has each at its true height,
with its own lower end.

An edged board's faces are its broad sides, so one that's thicker than it's wide is turned on its
side. With `edge 50` and `saw top 100`, it's 50 `thick` and 100 `wide`, and is graded and drawn
as if it had been sawn from the left. It keeps its number and its place in the pattern of cuts. A
square board isn't turned. Nor is an unedged one, however thick it is.

The tally's last three lines say how much of the log became boards. `clear` adds up each board's
thickness times its width times its clear length.

## Pin knots
Every branch starts as a point, so a board from the heart has many knots that a grader would
overlook. With `pins`, a knot is a pin in a board if its diameter is nowhere more than the limit
within that board. `pins 6` takes board 6 of the first example from 10 sound knots to 7.

- The diameter is that of the whole round knot, at that distance from the pith, so a sliver off the
  side of a 40 mm knot is still a 40 mm knot. Where a knot is still widening, it's judged to within
  a tenth of a millimeter.
- Each board is judged by its own wood, after any edging and trimming. One branch can leave a pin
  near the pith and a full knot farther out.
- A pin is left out of `sound` and `loose`, in the tally and in the caption, and gets no yellow or
  red mark.
- Faces and ends still show it, and it still ends a clear length. So the boards, their order and
  their liters are the same as without `pins`.

## Limits
### Trees and boards
- A branch's height has to be more than half of its diameter, divided by the cosine of its `rise`.
  So a 120 mm branch has to be above 60 mm with `rise 0`, and above 120 mm with `rise 60`. A lower
  one is refused for cutting through the base, even if it climbs fast enough to miss it.
- Branches may pass through each other, and each is tallied by its own years. But a face shows only
  one knot at any place, so a dead twig inside a living limb is tallied as loose and never drawn.
- A leaning log bows. An unedged board from the inside of the bow can be two sticks with air between
  them, and they're graded as one.
- The log's liters are those of a smooth cut-off cone, worked out from its rings and its taper. Its
  real wood has lobes and swellings, so it can differ a little from that.

### The picture
- An unedged board's end is its section at the lowest height, in steps of 10 mm, where both faces
  have wood. For most boards that's the base, but one from the outside of a bow begins higher up.
  The pattern of cuts shows that section too.
- Where numbers would cover each other in the pattern of cuts, they move along their own boards. One
  that has no room there is left out, and the pattern's label says how many are.
- A number that covers no other stays where it is. In a thin log that bows far to one side, that can
  be beside its board's section.
- The view of the base grows with the tree, until its thinnest ring is about 3 pixels wide where
  it's narrowest. It stops at 4,000 pixels times `--scale`, but is never under 760. If that leaves
  some rings thinner, its label says to count them in the core.
- A picture that would be too large is refused, but enough pieces have to be edged to be sure of
  that. With a very long log, a tiny scale and one board from each piece, it has taken up to 22
  seconds.

## What's proved, and what's only tested
A rule that's proved holds in every run that finishes. One that's only tested has held for the
inputs that the tests tried. `stet prove` checks the proofs, and `stet test --scripts` runs the
tests.

The proofs start from the wood and the knots that the program finds in the log. **Finding them is
only tested.** That means the shapes of the rings and knots, where a piece has wood, which knots are
in a board, and which heights each of them covers. Reading the two files, drawing the picture with
each board's end, printing the tally, and how soon a log is graded or its picture refused are only
tested too.

**Rings**
- Proved: The tree gets one ring for each of its years, in order, with none empty and none
  overlapping.
- Only tested: The wavy, off-center base shows each ring once. The rings can be counted there and in
  the core.

**The kerf**
- Proved: All boards, edged or not, have some width and thickness and are at least a kerf apart, so
  no wood is in two of them.
- Only tested: Neighbors' pictures show the same wood.

**Sawing**
- Proved: The saw gives a piece the thickness asked for, leaves the next face exactly one kerf
  behind it, and never cuts it again, except to edge it.
- Only tested: As many pieces are sawn as the file asks for.

**Slabs**
- Proved: Every sawn piece either gives boards or is counted as one slab. Without `edge`, it's a
  board just when wood is found on both faces, every 10 mm along a long enough stretch.
- Only tested: The search for that wood finds it.

**Edging**
- Proved: Each edged board has a stock width and an allowed stretch, and lies where only wood was
  found, at every 10 mm. No other allowed stretch and row, put anywhere in that wood, would give
  more volume.
- Only tested: Ties, centering and the order in a row go as described. A row's gaps are no more than
  a kerf, and the liters are right.

**Turned boards**
- Proved: No edged board is left thicker than it's wide. Turning one keeps its wood and its number,
  and no other board is turned.
- Only tested: A stick gets the same grade and faces from every side.

**Knots in the log**
- Proved: A knot is loose in just those rings that grew after its branch died. It's in no ring from
  before the branch was born or after it was shed.
- Only tested: A knot runs all the way out to its last ring.

**Loose knots in a board**
- Proved: A knot is never called loose if its branch never died, or was shed in the year that it
  died.
- Only tested: No loose knot is counted as sound.

**Clear length**
- Proved: A clear length misses all the heights at which a knot was found in its board, pins too.
  The search picks the longest stretch between the flaws that it's given.
- Only tested: Those flaws are just the knots and the missing wood.

**Pins**
- Proved: A limit doesn't change which knots are found in a board, where they are or which are
  loose. Only pins are left out of the counts, and without `pins` nothing is left out. A branch no
  thicker than the limit leaves only pins.
- Only tested: A thicker branch's knot is a pin in just the right boards, so a knot over the limit
  is always counted. Each knot is counted exactly once.

**Order**
- Proved: The picture and the tally are each given every board once, under its own number, by ring
  angle, then clear length and then number.
- Only tested: The angle is measured correctly.

**Numbers in the pattern**
- Proved: The places chosen for the numbers never have one covering another. One stays where it is
  if it overlaps no other, and is only left out if others are in the way of every place that it was
  offered.
- Only tested: Those places are along its board, it's drawn at the chosen one, and the label's count
  is right.

Some rules are checked as the program runs, and it stops if one fails. Each time that a knot is
called loose, it checks that this very board holds a dead part of it. It checks indexes and
arithmetic too.

The tests compare cuts files with a plain model of the saw, edging with a trial of every stretch and
row, and angles with a plain average over all of a board's wood. The generated trees reach the
limits of age, length, taper, lean and branch size, and some generated boards only graze a knot or
its loose part.
