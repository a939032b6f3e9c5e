# Grain Inside the Log

Grows a tree ring by ring, knots and all, and shows the faces of every board that a sawing pattern
would reveal. Build it with `stet release`, and give it a tree, some cuts and a name for the
picture:

    $ out/main examples/pine.tree examples/cant.cuts boards.ppm
    pine, 46 years, 1600 mm long: 8 boards and 0 slabs with a 3 mm kerf
    board  thick  angle  sawn     clear   between  sound  loose
        6     34     65  quarter    428   291-719     10      1
        5     34     55  mixed      484  747-1231      4      1
        7     34     40  mixed      440   288-728      1      3
        2     25     35  mixed      524  779-1303      1      2
        4     34     35  mixed      476  767-1243      1      2
        3     34     25  flat       476  782-1258      1      2
        8     34     25  flat       455   291-746      1      3
        1     25     20  flat       804  796-1600      0      1

Boards are numbered as they come off the saw. They're listed with the steepest rings first, and then
the longest clear length: the longest stretch with no knot in it, `between` two heights.

Boards keep their bark unless they're edged (see below). An unedged piece is only a board if it has
wood on both faces along one unbroken stretch of at least 300 mm, or half the log's length if that's
less. Any other piece is a slab, and is only counted. An unedged board from the inside of a bow can
be two sticks with air between them, and they're graded as one.

The PPM picture has a core for counting the rings, the base of the log, the pattern of cuts, and the
boards in that same order. Each board shows both faces, base downward, and its end grain. A strip
beside it marks the clear length in green, sound knots in yellow and loose ones in red. A millimeter
is one pixel, unless you say otherwise:

    out/main examples/oak.tree examples/quarter.cuts oak.ppm --scale 2

An unedged board's end is its section at the lowest height, in steps of 10 mm, where both faces have
wood. For most boards that's the base, but one from the outside of a bow begins higher up. The
pattern of cuts shows that section too.

Where numbers would cover each other in the pattern of cuts, they move along their own boards. One
that has no room there is left out, and the pattern's label says how many are. A number that covers
no other stays where it is, even if that's beside its board's section.

The view of the base grows with the tree, until its thinnest ring is about 3 pixels wide where it's
narrowest. It stops at 4,000 pixels times `--scale`, but is never under 760. If that leaves some
rings thinner, its label says to count them in the core.

## A tree file
Lengths are in millimeters, with at most two decimal places. Directions are degrees clockwise from
the top of the log, as it lies with its base toward you. Only `length` and some years are needed.

    species larch           # or pine (the default), oak, cherry or walnut
    length 2000
    taper 12                # diameter lost in each meter of height; 10 by default
    lean 6 toward 90        # in degrees
    seed 3                  # another number gives other small irregularities

    years 15 good           # from the pith outward: good, fair or lean
    rings 0.8 0.6 1.1       # or each ring's own width
    years 20 fair

    branch at 1400 facing 10 diameter 40
    whorl 4 at 500 facing 45 diameter 18 rise 15 born 2 died 12 shed 20

A whorl is several like branches, evenly spaced. Any of a branch's last four parts can be left out,
except that `shed` needs `died`. `rise` is how many degrees it points upward (20 by default). It's
`born` when the tree reaches that height, unless you give a later year. `died` is its last living
year, and `shed` is the last year before the trunk healed over its stub. A branch that was pruned
alive, as in `died 15 shed 15`, leaves a knot that's sound all the way to its tip.

A branch's height has to be more than half of its diameter, divided by the cosine of its `rise`. So
a 120 mm branch has to be above 60 mm with `rise 0`, and above 120 mm with `rise 60`. A lower one is
refused for cutting through the base, even if it climbs fast enough to miss it.

Branches may pass through each other, and each is tallied by its own years. But a face shows only
one knot at any place, so a dead twig inside a living limb is tallied as loose and never drawn.

## A cuts file
A side is top, bottom, left or right, and a distance is from the pith at the base, toward that side.
The first five lines here may each be given once, in any order, before the first cut.

    kerf 3                  # the saw's thickness; 3 by default
    turn 30                 # roll the log clockwise
    edge 75 100 150         # edge the boards to these widths: 1 to 12 of them, from 20 to 2000
    trim 300                # with edge, lengths are multiples of this; 100 by default
    pins 6                  # don't count knots up to this diameter, which is from 1 to 20

    cut top at 0 as upper   # open a face, and name what falls away if you want it later
    saw top 25 x 2          # take boards of this thickness off that side
    load upper              # go on with another piece; the first one is called log
    saw bottom 40
    cut right at 60
    cut left at 60
    saw right 20 x all      # as many as fit; `saw right rest` makes one board of what's left

## Edging
With `edge`, each sawn piece is trimmed to one stretch and ripped into a row of square-edged boards.
Widths are whole millimeters, and `trim` is a multiple of 10, up to 30,000.

    $ out/main examples/pine.tree examples/edged.cuts boards.ppm
    pine, 46 years, 1600 mm long: 6 boards and 0 slabs with a 3 mm kerf
    board  thick  wide  long  from  angle  sawn     clear   between  sound  loose
        5     57   100  1500     0     75  quarter    488  792-1280      1      2
        3     57   100  1500     0     65  quarter   1500    0-1500      0      0
        4     57   150  1500     0     55  mixed      435   284-719      9      2
        2     57   150  1500     0     50  mixed      470  761-1231      2      2
        6     57   200  1200     0     30  mixed      446   291-737      0      3
        1     57   100  1500     0     15  flat       467  786-1253      1      2
    log: 314 mm at the base and 289 at the top, 114.4 liters
    boards: 65.0 liters, 57% of the log
    clear: 26.8 liters, 23% of the log

- The stretch starts `from` a multiple of 10 mm above the base. It's at least 300 mm long, or half
  the log's length if that's less.
- Neighbors in the row are a kerf apart, and its outer edges need none. All of it is wood or knots,
  right through its thickness. That's judged every 10 mm along, and to within a millimeter across.
- The stretch and row are those with the greatest volume. A tie goes to the longest stretch, then
  the lowest, then the fewest boards, then the widest board, the next widest, and so on.
- The row is centered in the width that's wood all along the stretch, and its boards go from widest
  to narrowest, left to right as faces are drawn. A piece that gives no board is one slab.

Boards are numbered piece by piece, and then from the left. Each is graded by its own wood alone,
though `between` still gives heights from the log's base. The picture has each at its true height,
with its own lower end.

A board's faces are its broad sides, so an edged board that's thicker than it's wide is turned on
its side. With `edge 50` and `saw top 100`, it's 50 `thick` and 100 `wide`, and is graded and drawn
as if it had been sawn from the left. It keeps its number and its place in the pattern of cuts. A
square board isn't turned. Nor is an unedged one, however thick it is.

The log is scaled as a smooth cut-off cone, from its rings and its taper. Its real wood has lobes
and swellings, so it can differ a little from this scale. `clear` adds up each board's thickness
times its width times its clear length.

## Pin knots
Every branch starts as a point, so a board from the heart has many knots that a grader would
overlook. With `pins`, a knot is a pin in a board if its diameter is nowhere more than the limit
within that board. `pins 6` takes board 6 of the first example from 10 sound knots to 7.

- The diameter is that of the whole round knot, at that distance from the pith, so a sliver off the
  side of a 40 mm knot is still a 40 mm knot. Where a knot is still widening, it's judged to within
  a tenth of a millimeter.
- Each board is judged by its own wood, after any edging and trimming. One branch can leave a pin
  near the pith and a full knot farther out.
- A pin is left out of `sound` and `loose`, in the tally and in the caption, and gets no yellow or
  red mark.
- Faces and ends still show it, and it still ends a clear length. So the boards, their order and
  their liters are the same as without `pins`.

## What's proved, and what's only tested
The proofs start from the wood and the knots that the program finds in the log. **Finding them is
only tested:** the shapes of the rings and knots, where a piece has wood, which knots are in a
board, and which heights each of them covers. So are reading the two files, drawing the picture with
each board's end, printing the tally, and how soon a log is graded or its picture refused.

- **One ring for each year.** It's proved that the tree gets one ring for each of its years, in
  order, with none empty and none overlapping. That the wavy, off-center base shows each ring once
  is only tested. So is being able to count them, there and in the core.
- **Only the kerf between neighbors.** It's proved that all boards, edged or not, have some width
  and thickness and are at least a kerf apart, so no wood is in two of them. It's also proved that
  the saw gives a piece the thickness asked for, leaves the next face exactly one kerf behind it,
  and never cuts it again, except to edge it. Sawing as many as the file asks for, and that
  neighbors' pictures show the same wood, are only tested.
- **Boards and slabs.** It's proved that every sawn piece either gives boards or is counted as one
  slab. Without `edge`, it's a board just when wood is found on both faces, every 10 mm along a long
  enough stretch.
- **Edging.** It's proved that each edged board is ripped to a stock width and an allowed stretch,
  and lies where only wood was found, at every 10 mm. It's also proved that no other allowed stretch
  and row, put anywhere in that wood, would give more volume. The ties, the centering, the order in
  a row, that its gaps are no more than a kerf, and the liters are only tested.
- **Turned boards.** It's proved that no edged board is left thicker than it's wide, that turning
  one keeps its wood and its number, and that no other board is turned. That a stick gets the same
  grade and faces from every side is only tested.
- **Loose knots.** It's proved that a knot is loose in just those rings that grew after its branch
  died, and is in no ring from before the branch was born or after it was shed. It's also proved
  that a board's knot is never called loose if its branch never died, or was shed in the year that
  it died. Each time that one is called loose, the program checks that this very board holds a dead
  part of it, and stops if it doesn't. That no loose knot is counted as sound is only tested.
- **Clear length.** It's proved that each board's clear length misses all the heights at which a
  knot was found in it, pins too. It's also proved that the search picks the longest stretch between
  the flaws that it's given. That those are just the knots and the missing wood is only tested.
- **Pins.** It's proved that a limit doesn't change which knots are found in a board, where they are
  or which are loose. It's also proved that only pins are left out of the counts, that nothing is
  left out without `pins`, and that a branch no thicker than the limit leaves only pins. Whether a
  thicker branch's knot is a pin in a board is only tested, and so the rule that a knot over the
  limit is always counted isn't proved. Counting each knot exactly once is only tested too.
- **Order.** It's proved that the picture and the tally are each given every board once, under its
  own number, by ring angle, then clear length and then number. Measuring the angle is only tested.
- **Numbers in the pattern.** It's proved that the places chosen for them never have one covering
  another, that one stays where it is if it overlaps no other, and that one is only left out if
  others are in the way of every place that it was offered. Finding those places along its board,
  drawing it there and the label's count are only tested.

The tests compare cuts files with a plain model of the saw, edging with a trial of every stretch and
row, and angles with a plain average over all of a board's wood. The generated trees reach the
limits of age, length, taper, lean and branch size, and some generated boards only graze a knot or
its loose part. Indexes and arithmetic are checked as the program runs.
