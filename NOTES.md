# Notes

## Open questions
- **May a stitch cross the gap between two lines that nearly touch?** The spec forbids crossing bare
  fabric, yet asks for a tolerance. Here a gap of up to 0.3 mm, about a thread's width, isn't bare,
  and one *link* stitch may cross it. Links count with retracing, and not toward any outline.
- **How exactly must the lengths agree?** Needle points are whole micrometres, so a stitch that's
  split at a join can gain up to 0.002 mm. That much is allowed for each split, and no more.

## Rules that must always hold
1. Every line I drew gets sewn.
2. No stitch crosses fabric that I left bare.
3. A connected shape is finished without cutting the thread.
4. With jumps and retracing set aside, each outline takes the same length of thread as it did on the
   old route.
5. If the old sampler's points don't follow my drawing, I get an error and no stitch list.
