# Reviews

## 2027-01-06, at 9547c66

**No bug found.**

### What was tried
All of it was on the built program, and judged by scripts that share no code with it.

- 10,000 random designs, at every shortest stitch and at stitch lengths from 0.2 to 12 mm. A quarter
  were refused as too small. The other machine files were read back: none strayed over 0.5 mm, none
  had a stitch under 0.3 mm, and each shape had just the ticket's stitches unless those would stray.
- 22,000 awkward designs: rays through nearly one point, overlapping lines, gaps of 0.299 to 0.301 mm,
  and flat, tiny or huge curves. None panicked or failed a check, and shapes came in the order drawn.
  The straight lines were measured too: each had its length of thread, and none that touch were cut
  apart.
- 18 large or dense designs, such as fine tracings, hatching, a 200,000-point spiral and the cottage
  100 times over. The slowest took 12 s. One shape of 8 million stitches took 62 s and 5 GB.
- Odd option values and encodings, a design from a pipe, outputs that reach the design by a link, a
  full standard output, and eight runs into one folder at once. No design was replaced.

### Gaps, for the owner to decide
Each of these follows from a ticket or the notes, so none is counted as a bug.

1. **Stitches under `--shortest-stitch` come with no warning.** This is the open question in NOTES.md,
   and ordinary designs meet it. Not counting locks, the cottage has 3 at a setting of 1, and 23 at 2.
   A back-and-forth fill of 100 rows, 0.6 mm apart, has 99 at 1. A 1,200-point ring traced with 0.3 mm
   of wobble has 28 at 1, two of them under 0.5 mm. Should the summary count them?
2. **A shape that strays in one spot can keep crowded places elsewhere.** A zigzag that's 0.6 mm wide,
   with a point every 0.2 mm and a 20 mm tail, has no stitch under a setting of 1. Add a 0.6 mm hook
   to the tail's end and it has six, though only the hook needs one. NOTES.md's rule allows that, but
   README.md's "keeps the places that it needs" suggests fewer.
3. **An old machine file can sit beside a new stitch list.** Run one design with `--dst out/m.dst`,
   and then another into `out` without `--dst`. The second run succeeds, and m.dst still sews the
   first design, which preview.svg no longer shows.
4. **A large setting refuses a whole design for one dot, and doesn't say that it's the cause.**
   `circle 30,0 0.9` is sewn by default. At a setting of 2, it's "too small for a machine to sew".
5. **Curves that are drawn under 0.3 mm apart may be cut apart.** `circle 0,0 9` and
   `circle 0,18.25 9` are 0.25 mm apart and get a cut. With a radius of 8 or 10 and the same gap, they
   don't.
6. **A lock can be 1.06 mm,** as on `line 0,0 10,11.5`, where README.md and the last ticket say 1 mm
   at most. The earlier ticket asks for that rounding, so only the words are off.
