#!/bin/sh
# Routes designs far larger than any hoop through the built program, $PROGRAM. Each takes seconds.
set -eu

# No stitch is over 2.502 mm, and no link is over 0.3 mm, give or take awk's own rounding.
measure_stitches() {
  awk -F, 'NR > 2 && $1 != "jump" {
    if (sqrt(($2 - x) ^ 2 + ($3 - y) ^ 2) > ($1 == "link" ? 0.3 : 2.502) + 1e-9) {
      print "row " NR " is too long: " $0
      exit 1
    }
  }
  { x = $2; y = $3 }' out/stitches.csv
}

expect_cuts() {
  timeout 120 "$PROGRAM" design out > summary
  grep -q "^Cuts  *$1  *$2\$" summary || { cat summary; exit 1; }
  measure_stitches
}

# A wall of 45,000 bricks, where nearly every join needs retracing.
awk 'BEGIN {
  for (row = 0; row <= 300; row++) print "line 0," row * 4 " 1200," row * 4
  for (row = 0; row < 300; row++)
    for (x = row % 2 * 4; x < 1200; x += 8) print "line " x "," row * 4 " " x "," row * 4 + 4
}' > design
expect_cuts 45300 0

# Two long tails, on opposite sides of that wall, add next to no retracing to its 180 m.
printf 'line 1200,1200 2200,1200\nline 0,600 -1000,600\n' >> design
expect_cuts 45302 0
awk '$1 == "retracing" { found = $4 < 180100 } END { exit !found }' summary

# 720 rays from one point, where every ray touches every other.
awk 'BEGIN {
  for (ray = 0; ray < 720; ray++) {
    angle = ray * atan2(0, -1) / 360
    printf "line 0,0 %.3f,%.3f\n", 50 * cos(angle), 50 * sin(angle)
  }
}' > design
expect_cuts 719 0

# 40,000 dots that don't touch.
awk 'BEGIN {
  for (x = 0; x < 600; x += 3) for (y = 0; y < 600; y += 3) print "circle " x "," y " 1"
}' > design
expect_cuts 39999 39999

# Outlines that reach the limits of the coordinates.
cat > design <<'END'
circle 0,0 10000
curve -10000,-10000 10000,10000 -10000,10000 10000,-10000
line -10000,10000 10000,-10000
END
expect_cuts 2 0
