#!/bin/sh
# Runs the built program, $PROGRAM, with its Rust module. It starts in an empty folder.
set -eu

printf 'line 0,0 30,0\nline 4,0 4,20\ncircle 60,0 10\n' > design
"$PROGRAM" design out > summary
grep -q '^Cuts  *2  *1$' summary
grep -q '^  retracing  *0.0 mm  *4.0 mm$' summary
test "$(grep -c '^jump,' out/stitches.csv)" = 1
grep -q '^line 2  *20.0 mm  *20.0 mm$' out/comparison.txt

code=0
"$PROGRAM" missing out 2> error || code=$?
test "$code" = 2
grep -q 'no such file or folder' error
