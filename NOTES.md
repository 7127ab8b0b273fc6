# Notes

## Open questions
None.

## Rules that must always hold
Rules 1, 2 and 4 are about the stitch list, and the machine file is held to it by rule 6.

1. Every line I drew gets sewn.
2. No stitch crosses fabric that I left bare.
3. A connected shape is finished without cutting the thread.
4. With jumps and retracing set aside, each outline takes the same length of thread as it did on the
   old route. Lengths that are called the same are shown the same.
5. If the old sampler's points don't follow my drawing, I get an error and no stitch list.
6. Read back, the machine file sews the stitch list, unmirrored and with the same cuts: neither's
   stitches stray over 0.5 mm from the other's, however long the design.
7. The needle never leaves the hoop, even while jumping.
8. No stitch in the machine file that moves is under 0.3 mm. If a successful run prints no count of
   short stitches, none of them but a lock is under my `--shortest-stitch` either.
9. `--shortest-stitch` never changes the stitch list, the preview or the comparison.
10. No run replaces my design. The machine file never replaces another file of the run, nor any
    ordinary file unless that's empty or begins with `LA:`.

## Other rules

### The design
- A line of the design ends at LF, CR LF or a lone CR. A comment that holds any other line break (a
  vertical tab, a form feed, U+0085, U+2028 or U+2029) is refused, since it might hide an outline.
- Coordinates are rounded to 0.001 mm. A design with no outlines is refused, and so is one with an
  outline that's too small to make a stitch.

### The route
- A gap is measured between stitches, to a rounded point, so one between 0.299 and 0.301 mm may or may
  not touch. Stitches may cut a curve's bend by 0.05 mm, so two curves always touch if they're drawn
  within 0.19 mm, and never if they're more than 0.41 mm apart.
- A gap of up to 0.3 mm isn't bare fabric, and a link may cross it, even twice, or just to save thread
  between lines that are already joined. A link counts toward no outline. When retracing is chosen, it
  counts as 0.5 mm longer than it is, to favor staying on the lines.
- A line that's drawn twice is sewn twice, since each outline keeps its own thread.
- Shapes are sewn in the order that they were first drawn. A run with two ends starts from the end
  that's nearer the needle.

### The summary
- Each jump counts as one cut and as its own length of thread. The first thread and the last aren't
  counted. The old route doesn't jump if an outline starts exactly where the last one ended.
- Once the lengths have passed their check, the old route's figure is shown in both columns, for each
  outline and for "on outlines". The new route's "Thread in all" is counted from that length too.
- The lines about machine files are only printed, and aren't in comparison.txt. `Machine file:` counts
  the locks, and the stitch that sinks the needle in each shape. `Stitches under` comes straight after
  it, and counts neither those nor jumps.
- `Not from this run` names each file directly in the output folder whose name ends in `.dst`, in any
  letter case. It lists them in the order of their bytes, and escapes a control character or a byte
  that isn't UTF-8. It leaves out folders, and links to a folder, to nothing or to a file that the run
  wrote. But a link that leads out of the output folder isn't followed, so it's always named, with a
  note on standard error. If the folder can't be listed, the run exits with 3 after its files are saved.

### The machine file
- Rule 6 is measured shape by shape, from every point of a stitch or a lock to the nearest point of any
  of the other's. Exactly 0.5 mm passes.
- In a shape that would break rule 6, a stitch that would pass over 0.5 mm from a place that it skips
  ends at the farthest such place instead, and the setting is measured on from there. That's 0.4 mm
  for a stitch that's split or may be locked, since those are rounded again. A place that's kept so
  counts toward the box, and isn't counted as left out. None is kept at a setting of 0.3, nor to save
  a shape that the setting leaves with one place.
- Every rounding sends a half toward the design's larger x or y: a place, the middle of a long stitch,
  the hoop's centre and a jump. The design is never turned to fit the hoop.
- A lock runs along the first or last stitch as it is after splitting.
- The jumps to a shape divide the straight line evenly, so some may not move, as when the first shape
  starts at the centre.
- The label is FILE's name with its extension, and has a `_` for each byte that isn't printable ASCII.
  The limit of 9,999,999 records includes the one that ends the file.

### Saving
- Files are replaced one at a time, the stitch list first and the machine file last. A run that's
  killed or can't write may leave new files beside old ones, and prints no summary.
- FILE's folder isn't made, unless it's the output folder. FILE may be a symbolic link, but one that
  leads out of the output folder can't be written (exit 3).
- FILE is refused (exit 2) if it would break rule 10, or is an ordinary file that can't be read, since
  that might hold anything. It's checked before the design is read, once the output folder is made, and
  just before it's saved. A refusal writes nothing, but a late one leaves what's been done:
  `out/../design.txt` leaves a new `out` empty, and on a disk that ignores case, a first run with
  `out/STITCHES.CSV` leaves the other three files.
