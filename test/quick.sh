#!/bin/sh
# Runs the built program on small inputs that are hard to answer, and limits how long each takes.
set -eu

# This is processor time, so that other work on the machine doesn't count.
ulimit -t 60

cat > walnut.tree <<END
species walnut
length 3000
taper 50
seed 796
lean 5 toward 45
rings 5 5 5 5 5 5 5 5 5 5 5 5 5 5 5 5 5 5 5 5
whorl 6 at 600 facing 0 diameter 20 rise 45 born 4 died 5 shed 5
whorl 1 at 3000 facing 0 diameter 50 rise 20 born 18 died 18
whorl 1 at 300 facing 45 diameter 20 rise 70 born 20 died 20
whorl 4 at 300 facing 45 diameter 20 rise 45 born 14
whorl 2 at 1000 facing 30 diameter 100 rise 70 born 6
whorl 1 at 500 facing 45 diameter 100 rise 0 born 3 died 3
END

printf '%s\n' 'kerf 20' 'turn -90' 'cut top at 25 as a' 'saw top 50 x all' 'load a' \
  'cut right at 3 as b' 'saw right 25 x all' 'load b' 'saw bottom 25 x all' > walnut.cuts
"$PROGRAM" walnut.tree walnut.cuts walnut.ppm --scale 0.1 > walnut.tally
[ "$(head -n 1 walnut.ppm)" = P6 ]
diff - walnut.tally <<END
walnut, 20 years, 3000 mm long: 4 boards and 2 slabs with a 20 mm kerf
board  thick  angle  sawn     clear    between  sound  loose
    2     25     80  quarter   1662   548-2210      0      1
    1     50     65  quarter   1498  1422-2920      8      2
    3     25     50  rift       446   586-1032      3      1
    4     25     40  rift       675   515-1190      1      1
END

# Edging all 1,500 of these pieces would take minutes, and the picture is too large anyway.
printf '%s\n' 'length 30000' 'years 500 fair' > long.tree
printf '%s\n' 'kerf 0' 'edge 100' 'saw top 2 x all' > veneer.cuts
status=0
"$PROGRAM" long.tree veneer.cuts veneer.ppm > veneer.tally 2> error || status=$?
[ "$status" -eq 2 ]
grep -q 'megapixels' error
[ ! -s veneer.tally ]
[ ! -e veneer.ppm ]
