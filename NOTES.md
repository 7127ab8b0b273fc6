# Notes

## Open questions
- **May a stitch cross the gap between two lines that nearly touch?** The spec forbids crossing bare
  fabric, yet asks for a tolerance. Here a gap of up to 0.3 mm, about a thread's width, isn't bare,
  and a *link* stitch may cross it. Links count with retracing, and not toward any outline.
- **May a link be used just to save thread?** Here it may, even between lines that are already
  joined, as across the tip of a narrow V. A gap may be crossed twice, and hatching that's 0.3 mm
  apart or less is crossed in many places. Otherwise there would be more retracing.
- **Is there a shortest stitch?** Here there's none. Every sampled point is kept, and a point is
  added where the route turns at a join, so a stitch or a link can be far under a machine's 0.1 mm
  step. Dropping those points would move the thread, and the lengths would agree less exactly.
- **May a link be longer than the stitch length?** Here it may, which only matters if that's set
  below 0.3 mm. Otherwise the needle would have to go down in the gap, or the shape would be cut.
- **How exactly must the lengths agree?** Needle points are whole micrometres, so a stitch that's
  split at a join can gain up to 0.002 mm. That much is allowed for each split, and no more. So the
  comparison can show two lengths that round 0.1 mm apart, and still call them the same.
- **Must the three files be replaced together?** Here they're replaced one at a time, the stitch
  list first. A run that's killed or can't write may leave a new list beside an old preview.
  Otherwise each run would need a new folder.

## Rules that must always hold
1. Every line I drew gets sewn.
2. No stitch crosses fabric that I left bare.
3. A connected shape is finished without cutting the thread.
4. With jumps and retracing set aside, each outline takes the same length of thread as it did on the
   old route.
5. If the old sampler's points don't follow my drawing, I get an error and no stitch list.

## Other rules
- A gap is measured between stitches, which may cut a curve's bend by 0.05 mm. So two curves always
  touch if they're drawn within 0.19 mm, and never if they're more than 0.41 mm apart.
- A gap is measured to a rounded point, so one between 0.299 and 0.301 mm may or may not touch.
- A line that's drawn twice is sewn twice, since each outline keeps its own thread.
- Shapes are sewn in the order that they were first drawn. A run with two ends starts from the end
  that's nearer the needle.
- When retracing is chosen, a link counts as 0.5 mm longer than it is, to favor staying on the lines.
- Each jump counts as one cut and as its own length of thread. The first thread and the last aren't
  counted. The old route doesn't jump if an outline starts exactly where the last one ended.
- A line of the design ends at LF, CR LF or a lone CR. A comment that holds any other line break (a
  vertical tab, a form feed, U+0085, U+2028 or U+2029) is refused, since it might hide an outline.
- Coordinates are rounded to 0.001 mm. A design with no outlines is refused, and so is one with an
  outline that's too small to make a stitch.
- The output folder is made if it's missing. A run that would replace the design is refused.
