#!/bin/sh
# Runs the built program, $PROGRAM, with its Rust module. It starts in an empty folder.
set -eu

printf 'line 0,0 30,0\nline 4,0 4,20\ncircle 60,0 10\n' > design
"$PROGRAM" design out > summary
grep -q '^Cuts  *2  *1$' summary
grep -q '^  retracing  *0.0 mm  *4.0 mm$' summary
test "$(grep -c '^jump,' out/stitches.csv)" = 1
grep -q '^line 2  *20.0 mm  *20.0 mm$' out/comparison.txt

code=0
"$PROGRAM" missing out 2> error || code=$?
test "$code" = 2
grep -q 'no such file or folder' error

# The machine file may go in the folder that the run makes, or outside it.
"$PROGRAM" design new --dst new/rose.dst --hoop 70x30 > summary
tail -n 1 summary | grep -q '^Machine file: 70.0 x 30.0 mm, '
echo 'Not from this run: rose.dst' >> summary
"$PROGRAM" design new --dst rose.dst --hoop 70x30 | cmp - summary
cmp new/rose.dst rose.dst

# It replaces no other file of the run, by whatever path or link that's named.
cp design original
ln design hard_link
ln -s design soft_link
ln -s unmade/stitches.csv link_to_list
ln -s unmade link_to_folder
for file in hard_link soft_link link_to_list link_to_folder/preview.svg unmade/../design; do
  code=0
  "$PROGRAM" design unmade --dst $file --hoop 70x30 2> error || code=$?
  test "$code" = 2
  grep -q 'the machine file would replace' error
  cmp design original
  test ! -e unmade || rmdir unmade  # This fails if a file was written there.
done

# Nor does it replace any other file that isn't a machine file.
printf 'line 0,0 0,30\n' > tulip
cp tulip original
ln tulip hard_tulip
ln -s tulip soft_tulip
for file in tulip hard_tulip soft_tulip unmade/../tulip; do
  code=0
  "$PROGRAM" design unmade --dst $file --hoop 70x30 2> error || code=$?
  test "$code" = 2
  grep -qF "\"$file\" isn't a machine file" error
  cmp tulip original
  test ! -e unmade || rmdir unmade
done

# A link out of the output folder can't be compared with the design, so nothing is written beside it.
mkdir linked
ln -s ../design linked/preview.svg
code=0
"$PROGRAM" design linked 2> error || code=$?
test "$code" = 3
test "$(ls linked)" = preview.svg

# A FILE that can't be looked at only stops the run once the other files are saved.
ln -s loop loop
code=0
"$PROGRAM" design looped --dst loop --hoop 70x30 2> error || code=$?
test "$code" = 3
test -s looped/comparison.txt

# A device isn't an ordinary file, so it isn't read.
"$PROGRAM" design new --dst /dev/null --hoop 70x30 > summary

# A link counts as the file that it leads to, and a name that isn't plain text still gets one line.
mkdir stale stale/folder
ln -s rose.dst stale/to_new.dst
ln -s stitches.csv stale/to_list.dst
ln -s folder stale/to_folder.dst
ln -s missing stale/to_nothing.dst
ln -s ../rose.dst stale/to_old.dst
cp rose.dst stale/rose.dst
ln stale/rose.dst stale/hard.dst
touch "stale/$(printf 'two\nlines.dst')" "stale/$(printf '\200.dst')" stale/é.dst
"$PROGRAM" design stale --dst stale/rose.dst --hoop 70x30 | sed '1,/^Machine file/d' > named
cmp named - <<'END'
Not from this run: hard.dst
Not from this run: to_old.dst
Not from this run: two\x0alines.dst
Not from this run: \x{80}.dst
Not from this run: é.dst
END
