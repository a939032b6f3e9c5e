#!/bin/sh
# Runs the built program, $PROGRAM, in an empty folder, on the examples that the README names.
set -eu

examples="$(dirname "$0")/../examples"

# Saws an example, and checks the tally's length and that the picture has all of its pixels.
saws_into() {
  boards=$1
  "$PROGRAM" "$examples/$2.tree" "$examples/$3.cuts" "$3.ppm" > "$3.tally"
  [ "$(wc -l < "$3.tally")" -eq $((2 + boards)) ]

  { read -r magic; read -r width height; } < "$3.ppm"
  [ "$magic" = P6 ]
  [ "$(tail -n +4 "$3.ppm" | wc -c)" -eq $((3 * width * height)) ]
}

saws_into 8 pine through
saws_into 12 oak quarter
saws_into 8 pine cant

diff - cant.tally <<END
pine, 46 years, 1600 mm long: 8 boards and 0 slabs with a 3 mm kerf
board  thick  angle  sawn     clear   between  sound  loose
    6     34     65  quarter    428   291-719     10      1
    5     34     55  mixed      484  747-1231      4      1
    7     34     40  mixed      440   288-728      1      3
    2     25     35  mixed      524  779-1303      1      2
    4     34     35  mixed      476  767-1243      1      2
    3     34     25  flat       476  782-1258      1      2
    8     34     25  flat       455   291-746      1      3
    1     25     20  flat       804  796-1600      0      1
END

# Three of the pith board's knots are pins, and nothing else in the tally changes.
{ echo 'pins 6'; cat "$examples/cant.cuts"; } > pins.cuts
"$PROGRAM" "$examples/pine.tree" pins.cuts pins.ppm --scale 0.2 > pins.tally
sed '3s/10      1$/ 7      1/' cant.tally | diff - pins.tally

"$PROGRAM" "$examples/pine.tree" "$examples/edged.cuts" edged.ppm > edged.tally
diff - edged.tally <<END
pine, 46 years, 1600 mm long: 6 boards and 0 slabs with a 3 mm kerf
board  thick  wide  long  from  angle  sawn     clear   between  sound  loose
    5     57   100  1500     0     75  quarter    488  792-1280      1      2
    3     57   100  1500     0     65  quarter   1500    0-1500      0      0
    4     57   150  1500     0     55  mixed      435   284-719      9      2
    2     57   150  1500     0     50  mixed      470  761-1231      2      2
    6     57   200  1200     0     30  mixed      446   291-737      0      3
    1     57   100  1500     0     15  flat       467  786-1253      1      2
log: 314 mm at the base and 289 at the top, 114.4 liters
boards: 65.0 liters, 57% of the log
clear: 26.8 liters, 23% of the log
END

# The work is spread over the cores, but the same log always shows the same wood.
"$PROGRAM" "$examples/pine.tree" "$examples/cant.cuts" again.ppm > /dev/null
cmp cant.ppm again.ppm

# An old oak's base grows to 3,217 pixels, in which base.tests counts all of its rings.
printf '%s\n' 'species oak' 'length 200' \
  'years 20 good' 'years 40 fair' 'years 60 lean' 'years 30 fair' > old.tree
printf '%s\n' 'cut top at 15' 'saw top 30' > old.cuts
"$PROGRAM" old.tree old.cuts old.ppm > old.tally
diff - old.tally <<END
oak, 150 years, 200 mm long: 1 board and 0 slabs with a 3 mm kerf
board  thick  angle  sawn     clear  between  sound  loose
    1     30     85  quarter    200    0-200      0      0
END

{ read -r magic; read -r width height; } < old.ppm
[ "$height" -eq $((3217 + 1140)) ]
