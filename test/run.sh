#!/bin/sh
# Runs the built program, $PROGRAM, in an empty folder.
set -eu

printf 'length 2000\nyears 40 fair\n' > tree
printf 'saw top 25 x all\n' > cuts
"$PROGRAM" tree cuts out.ppm
[ "$(head -n 1 out.ppm)" = P6 ]
