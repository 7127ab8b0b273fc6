# Notes

## Open questions
None.

## Rules that must always hold
1. Every line I drew gets sewn.
2. No stitch crosses fabric that I left bare.
3. A connected shape is finished without cutting the thread.
4. With jumps and retracing set aside, each outline takes the same length of thread as it did on the
   old route.
5. If the old sampler's points don't follow my drawing, I get an error and no stitch list.
6. Read back, the machine file sews the stitch list, unmirrored and with the same cuts: neither's
   stitches stray over 0.5 mm from the other's, however long the design.
7. The needle never leaves the hoop, even while jumping.
8. No stitch in the machine file that moves is under 0.3 mm.
9. `--shortest-stitch` never changes the stitch list, the preview or the comparison. Leaving it out is
   the same as giving 0.3, and at 0.3 no crowded place is ever kept.
10. The machine file never replaces an ordinary file, unless that's empty or begins with `LA:`.
11. If a successful run prints no count of short stitches, no stitch in its machine file that moves,
    but a lock, is under my `--shortest-stitch`.
12. Lengths that are called the same are shown the same.

## Other rules
- Rules 1, 2 and 4 are about the stitch list, and the machine file is held to it by rule 6. So the
  machine file can drop a tiny stub or cut a tiny corner.
- Rule 6 is measured shape by shape, from every point of a stitch or a lock to the nearest point of any
  of the other's. Exactly 0.5 mm passes.
- In a shape that would break rule 6, a stitch that would pass over 0.5 mm from a place that it skips
  ends at the farthest such place instead, and the setting is measured on from there. That's 0.4 mm
  for a stitch that's split or may be locked, since those are rounded again. A place that's kept so
  counts toward the box, and isn't counted as left out.
- A shape that the setting leaves with one place is refused, and no place is kept to save it.
- A gap of up to 0.3 mm isn't bare fabric, and a link may cross it, even twice, or just to save
  thread between lines that are already joined. Links count toward no outline.
- The stitch list has no shortest stitch.
- Files are replaced one at a time, the stitch list first and the machine file last. A run that's
  killed or can't write may leave new files beside old ones, and prints no summary.
- A gap is measured between stitches, which may cut a curve's bend by 0.05 mm. So two curves always
  touch if they're drawn within 0.19 mm, and never if they're more than 0.41 mm apart.
- A gap is measured to a rounded point, so one between 0.299 and 0.301 mm may or may not touch.
- A line that's drawn twice is sewn twice, since each outline keeps its own thread.
- Shapes are sewn in the order that they were first drawn. A run with two ends starts from the end
  that's nearer the needle.
- When retracing is chosen, a link counts as 0.5 mm longer than it is, to favor staying on the lines.
- Each jump counts as one cut and as its own length of thread. The first thread and the last aren't
  counted. The old route doesn't jump if an outline starts exactly where the last one ended.
- A line of the design ends at LF, CR LF or a lone CR. A comment that holds any other line break (a
  vertical tab, a form feed, U+0085, U+2028 or U+2029) is refused, since it might hide an outline.
- Coordinates are rounded to 0.001 mm. A design with no outlines is refused, and so is one with an
  outline that's too small to make a stitch.
- The output folder is made if it's missing. A run that would replace the design is refused.
- The machine file's own folder isn't made, unless it's the output folder. The lines of the summary
  about machine files are only printed, and aren't in comparison.txt.
- `Not from this run` lists names in the order of their bytes, and escapes a control character or a
  byte that isn't UTF-8. It leaves out folders, and links to a folder, to nothing or to a file that
  the run wrote. But a link that leads out of the output folder isn't followed, so it's always named,
  with a note on standard error.
- If the output folder can't be listed, the run exits with 3 after its files are saved.
- FILE may be a symbolic link, but one that leads out of the output folder can't be written (exit 3).
- FILE is checked before the design is read, and again just before it's saved. An ordinary file there
  that can't be read is refused (exit 2), since it might hold anything.
- If FILE only turns out partway through to be a file that it mustn't replace, it's still refused with
  exit 2, and replaces nothing. But a path that leads nowhere until the output folder is made, such as
  `out/../design.txt`, leaves that folder, empty. On a disk that ignores case, a first run with
  `out/STITCHES.CSV` leaves the other three files.
- The jumps to a shape divide the straight line evenly, so some may not move, as when the first shape
  starts at the centre.
- Every rounding for the machine file sends a half toward the design's larger x or y: a place, the
  middle of a long stitch, the hoop's centre and a jump. The design is never turned to fit the hoop.
- A lock runs along the first or last stitch as it is after splitting. The count of stitches includes
  the locks, and the stitch that sinks the needle in each shape.
- The machine file's label is FILE's name with its extension, and has a `_` for each byte that isn't
  printable ASCII. The file holds at most 9,999,999 records, including its end.
