#!/bin/sh
# Saws the oldest, widest and longest log that a tree file can describe, with the thickest branches.
set -eu

{
  echo 'length 30000'
  echo 'taper 200'
  echo 'lean 45 toward 30'
  yes 'rings 1.2' | head -n 5000
  echo 'whorl 12 at 9000 facing 0 diameter 1000 rise 70 died 3000 shed 4000'
  echo 'whorl 12 at 20000 facing 15 diameter 1000 rise 0'
} > tree
echo 'saw top 2000 x all' > cuts

"$PROGRAM" tree cuts out.ppm --scale 0.02 > tally
[ "$(head -n 1 tally)" = 'pine, 5,000 years, 30000 mm long: 5 boards and 1 slab with a 3 mm kerf' ]
[ "$(head -n 1 out.ppm)" = P6 ]

# At a pixel for each millimeter it's refused, and the last picture is left as it was.
cp out.ppm before.ppm
status=0
"$PROGRAM" tree cuts out.ppm 2> error || status=$?
[ "$status" -eq 2 ]
grep -q 'lower --scale' error
cmp out.ppm before.ppm

# Edging it to the most widths, at the finest trim, leaves the most rows and stretches to try.
# Looking for pins as well mustn't change the boards.
printf '%s\n' 'edge 20 75 100 150 333 500 777 1000 1250 1500 1999 2000' 'trim 10' \
  'pins 20' 'saw top 2000 x all' > cuts
"$PROGRAM" tree cuts out.ppm --scale 0.02 > tally
[ "$(head -n 1 tally)" = 'pine, 5,000 years, 30000 mm long: 23 boards and 1 slab with a 3 mm kerf' ]
grep -qx 'log: 12000 mm at the base and 6000 at the top, 1979203.4 liters' tally
grep -qx 'boards: 956522.7 liters, 48% of the log' tally
