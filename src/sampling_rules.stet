// What it means for stitches to follow a drawing, as claims use it. This shares no code with the
// checks. It leaves out how near a stitch is to a curve or a circle, which takes floating point.
import ./geometry { Point }
import ./outline { Outline }
import ./segment { Segment }
import ./segment_rules { along, is_on, length_squared }

// Every outline has stitches that trace it, and there are no others.
pub spec fn follow_the_drawing(segments: [Segment], outlines: [Outline]) -> Bool {
  (every segment in segments { segment.outline < outlines.size })
    and every index, outline in outlines {
      not stitches_on(index, segments).is_empty()
        and trace_parts(stitches_on(index, segments), outline, parts_in(outline))
    }
}

pub spec fn stitches_on(outline: Int, segments: [Segment]) -> [Segment] {
  segments.filter(segment => segment.outline == outline)
}

// The stitches are one run for each of the outline's first few parts, in turn.
pub spec fn trace_parts(stitches: [Segment], outline: Outline, parts: Int) -> Bool {
  decreases max(parts, 0)

  if parts <= 0 { return stitches.is_empty() }
  any cut in 0..stitches.size + 1 {
    trace_parts(stitches[..cut], outline, parts - 1)
      and run_along(stitches[cut..], outline, parts - 1)
  }
}

// The stitches go end to end from this part's first corner to its second, and keep to the part.
pub spec fn run_along(run: [Segment], outline: Outline, part: Int) -> Bool {
  start_along(run, outline, part) and needle_after(run, outline, part) == corner(outline, part + 1)
}

pub spec fn start_along(run: [Segment], outline: Outline, part: Int) -> Bool {
  corner(outline, part) is not none and every at, stitch in run {
    needle_after(run[..at], outline, part) == stitch.from and keeps_to(outline, part, stitch)
  }
}

pub spec fn needle_after(run: [Segment], outline: Outline, part: Int) -> Point? {
  if run.last() is some(last) { last.to } else { corner(outline, part) }
}

// If the part is a straight line, both ends of the stitch are on it.
pub spec fn keeps_to(outline: Outline, part: Int, stitch: Segment) -> Bool {
  outline is not :lines(_)
    or (straight_line(outline, part) is some(line)
      and is_on(line, stitch.from)
      and is_on(line, stitch.to))
}

// The part as it was drawn, if it's a straight line that goes somewhere.
pub spec fn straight_line(outline: Outline, part: Int) -> Segment? {
  :lines(corners) = outline else return none
  (from, to) = (try corners.get(part), try corners.get(part + 1))
  if from == to { none } else { Segment { from, to, outline: 0 } }
}

pub spec fn parts_in(outline: Outline) -> Int {
  match outline {
    :lines(corners) => corners.size - 1
    :circle(_) => 1
    :curves(points) => (points.size - 1) / 3
  }
}

pub spec fn corner(outline: Outline, index: Int) -> Point? {
  match outline {
    :lines(corners) => corners.get(index)
    :circle(circle) => Point { ..circle.center, x: circle.center.x + circle.radius }
    :curves(points) => points.get(3 * index)
  }
}

// Rounding its two ends may make a stitch 0.0015 mm longer than was asked for.
pub spec fn are_short_enough(segments: [Segment], stitch_length: Int) -> Bool {
  every segment in segments {
    4 * length_squared(segment.from, segment.to)
      <= (2 * stitch_length + 3) * (2 * stitch_length + 3)
  }
}

// Some stitch that lies on the line passes over this place on it.
pub spec fn is_stitched_over(line: Segment, place: Int, stitches: [Segment]) -> Bool {
  any stitch in stitches {
    is_on(line, stitch.from)
      and is_on(line, stitch.to)
      and along(line, stitch.from) <= place < along(line, stitch.to)
  }
}

// No place on a straight line that was drawn is left without a stitch.
pub proof fn no_straight_line_has_a_gap(
  stitches: [Segment],
  outline: Outline,
  parts: Int,
  part: Int,
  line: Segment,
  place: Int,
) {
  require trace_parts(stitches, outline, parts), 0 <= part < parts
  require straight_line(outline, part) == line, 0 <= place < length_squared(line.from, line.to)
  claim is_stitched_over(line, place, stitches)
  decreases parts

  prove every cut in 0..stitches.size + 1 {
    if trace_parts(stitches[..cut], outline, parts - 1)
        and run_along(stitches[cut..], outline, parts - 1) {
      is_stitched_over(line, place, stitches)
    }
  } by {
    if part < parts - 1 {
      no_straight_line_has_a_gap(stitches[..cut], outline, parts - 1, part, line, place)
    } else {
      a_run_has_no_gap(stitches[cut..], outline, part, line, place, stitches.size - cut)
    }
  }
}

proof fn a_run_has_no_gap(
  run: [Segment],
  outline: Outline,
  part: Int,
  line: Segment,
  place: Int,
  count: Int,
) {
  require start_along(run, outline, part), straight_line(outline, part) == line
  require 0 < count <= run.size, 0 <= place < along(line, run[count - 1].to)
  claim is_stitched_over(line, place, run)
  decreases count

  if place < along(line, run[count - 1].from) {
    a_run_has_no_gap(run, outline, part, line, place, count - 1)
  }
}

// In an outline of straight lines, no stitch cuts a corner or leaves the lines in any other way.
pub proof fn no_stitch_leaves_the_straight_lines(
  stitches: [Segment],
  outline: Outline,
  parts: Int,
  at: Int,
) {
  require outline is :lines(_), trace_parts(stitches, outline, parts), 0 <= at < stitches.size
  claim is_on_a_drawn_line(stitches[at], outline)
  decreases max(parts, 0)

  prove every cut in 0..stitches.size + 1 {
    if trace_parts(stitches[..cut], outline, parts - 1)
        and run_along(stitches[cut..], outline, parts - 1) {
      is_on_a_drawn_line(stitches[at], outline)
    }
  } by {
    if at < cut {
      no_stitch_leaves_the_straight_lines(stitches[..cut], outline, parts - 1, at)
    }
  }
}

pub spec fn is_on_a_drawn_line(stitch: Segment, outline: Outline) -> Bool {
  any part in 0..parts_in(outline) {
    straight_line(outline, part) is some(line)
      and is_on(line, stitch.from)
      and is_on(line, stitch.to)
  }
}
