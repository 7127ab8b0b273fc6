#!/bin/sh
# Has the built program, $PROGRAM, write the longest file that a DST header can count.
set -eu

# Dashes on alternate sides of the largest hoop, so that most of the records are jumps. A last line
# brings the count to exactly $1. Coordinates are in tenths of a millimetre until they're printed.
design_with_records() {
  awk -v left="$1" '
    function jump_to(x) { left -= int(((x > at ? x - at : at - x) + 120) / 121); at = x }
    function line(y, size) { print "line " at / 10 "," y / 10 " " at / 10 "," (y + size) / 10 }
    BEGIN {
      at = 5000
      for (dash = 0; left > 200; dash++) {
        inset = 4 * int(dash / 2800)
        jump_to(dash % 2 ? 10000 - inset : inset)
        line(7 * int(dash % 2800 / 2), 3)
        left -= 10
      }
      jump_to(5000)
      line(5000, 25 * (left - 10))
    }' > design
}

design_with_records 10000000
code=0
timeout 120 "$PROGRAM" design out --dst full.dst --hoop 1000x1000 2> error || code=$?
test "$code" = 1
grep -q '9,999,999 records' error
test ! -e out
test ! -e full.dst

design_with_records 9999999
timeout 120 "$PROGRAM" design out --dst full.dst --hoop 1000x1000 > summary
test "$(head -c 30 full.dst | tail -c 10)" = ST:9999999
test "$(wc -c < full.dst)" -eq $((512 + 3 * 9999999))
