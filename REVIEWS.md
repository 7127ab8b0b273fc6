# Reviews

## 2027-01-06, at 9547c66

**No bug found.**

### What was tried
All of it was on the built program, and judged by scripts that share no code with it.

- 10,000 random designs, at every shortest stitch and at stitch lengths from 0.2 to 12 mm. A quarter
  were refused as too small. The other machine files were read back: none strayed over 0.5 mm, none
  had a stitch under 0.3 mm, and each shape had just the ticket's stitches unless those would stray.
- 22,000 awkward designs: rays through nearly one point, overlapping lines, gaps of 0.299 to 0.301 mm,
  and flat, tiny or huge curves. None panicked or failed a check, and shapes came in the order drawn.
  The straight lines were measured too: each had its length of thread, and none that touch were cut
  apart.
- 18 large or dense designs, such as fine tracings, hatching, a 200,000-point spiral and the cottage
  100 times over. The slowest took 12 s. One shape of 8 million stitches took 62 s and 5 GB.
- Odd option values and encodings, a design from a pipe, outputs that reach the design by a link, a
  full standard output, and eight runs into one folder at once. No design was replaced.

### Gaps, for the owner to decide
Each of these follows from a ticket or the notes, so none is counted as a bug.

1. **Stitches under `--shortest-stitch` come with no warning.** This is the open question in NOTES.md,
   and ordinary designs meet it. Not counting locks, the cottage has 3 at a setting of 1, and 23 at 2.
   A back-and-forth fill of 100 rows, 0.6 mm apart, has 99 at 1. A 1,200-point ring traced with 0.3 mm
   of wobble has 28 at 1, two of them under 0.5 mm. Should the summary count them?
2. **A shape that strays in one spot can keep crowded places elsewhere.** A zigzag that's 0.6 mm wide,
   with a point every 0.2 mm and a 20 mm tail, has no stitch under a setting of 1. Add a 0.6 mm hook
   to the tail's end and it has six, though only the hook needs one. NOTES.md's rule allows that, but
   README.md's "keeps the places that it needs" suggests fewer.
3. **An old machine file can sit beside a new stitch list.** Run one design with `--dst out/m.dst`,
   and then another into `out` without `--dst`. The second run succeeds, and m.dst still sews the
   first design, which preview.svg no longer shows.
4. **A large setting refuses a whole design for one dot, and doesn't say that it's the cause.**
   `circle 30,0 0.9` is sewn by default. At a setting of 2, it's "too small for a machine to sew".
5. **Curves that are drawn under 0.3 mm apart may be cut apart.** `circle 0,0 9` and
   `circle 0,18.25 9` are 0.25 mm apart and get a cut. With a radius of 8 or 10 and the same gap, they
   don't.
6. **A lock can be 1.06 mm,** as on `line 0,0 10,11.5`, where README.md and the last ticket say 1 mm
   at most. The earlier ticket asks for that rounding, so only the words are off.

## 2027-01-06, again, at bf6acaa

**No bug found.** The code is the same as above, so this review looked elsewhere.

### What was tried
All of it was on the built program.

- **The files against each other,** on 3,000 random designs with curves, comments and each kind of line
  end. 37 were refused as too small. In the rest, the summary, comparison.txt and the preview's paths
  gave the same new route as the stitch list, which followed every drawn curve. The machine file's
  header matched its records, and it used the fewest jumps. The tightest hoop passed, and one 1 mm
  smaller didn't. Drawing everything twice, shuffled, changed no count of cuts. The preview was
  parsed, but not looked at.
- **Retracing against the exact least,** on 900 mazes, ladders, wheels and lattices. Each kind was within
  1.1% in all. The worst single design retraced 124 mm where 90 would do. In 500 other designs, every
  jump went to the nearer end of its run.
- **20 patterns,** such as cross-stitch, satin, fur, honeycomb and a pen that pauses, at two settings.
  All but string art (gap 3) took under 7 s. 90,000 separate shapes took 3 s.
- **Runs that are disturbed:** 150 sent a signal at varying times, one whose write failed partway, and 30
  whose design was replaced meanwhile. Every file was whole, and old or new in NOTES.md's order.
- **About 50 odd command lines,** with dots, trailing slashes, linked folders, named pipes, names that
  aren't UTF-8, and the program's own output as the design.

### More gaps, for the owner to decide
None breaks a rule that's written down, so none is counted as a bug. The six above are still open.

1. **`--dst` replaces another design without a word.** `rose.txt out --dst tulip.txt --hoop 100x100`
   succeeds, and tulip.txt is now a machine file. Only the run's own files are protected, as the ticket
   asked. Should an existing file that isn't a machine file be refused?
2. **Retracing can be far above the least, with no warning.** README.md says only that it isn't always
   the least, and does less well where lines run close together.
   - Draw a grid from 0,0 to 120,120 with lines 3 mm apart, a row and then a column in turn. Then add
     `line 120,120 320,120` and `line 0,120 -200,120`. It retraces 437 mm, but only 240 mm if those
     two lines come first. No lines run close together there.
   - Draw `line 0,0 100,0` three times, each 0.1 mm further right and down, and then `line 10,0 10,80`
     likewise. It retraces 13.2 mm at a stitch length of 1.5, and 92.3 mm at 1.
3. **String art is slow.** One `line` of 4,000 random chords between 200 points on a 280 mm ring takes
   24 s and 1.7 GB, and 6,000 take 60 s and 3.6 GB. Every chord between 100 points on a 160 mm ring took
   49 s beside other runs. With a stitch length of 0.5 and a shortest stitch of 1, it was stopped after
   90 s. README.md warns of crowding, and each of these has over 500 m of thread.
4. **A design that's a link out of the output folder can't be read.** After
   `ln -s ../rose.txt job/rose.txt`, the arguments `job/rose.txt job` give exit 2, "access is denied",
   and advice to edit package.stet. `job/rose.txt other` works. NOTES.md gives this limit only for the
   machine file.
5. **A design that's cut short can be sewn without warning.** `line 0,0 20,0 20,15` without its last
   character is still a design, since a last line needs no line end.
