// Calls the old sampler, and checks its points against the drawing before anything relies on them.
import vectors { Vec2 }
import ./geometry { Point }
import ./old_router { OldRouter, Sample, StitchLength }
import ./outline { Outline }
import ./sampling_rules as rules
import ./segment { Segment }

// The sampler rounds each point to a whole micrometre.
const max_rounding = 0.75

// How far a curve may bow away from the straight stitch that stands for it.
const max_bow = 50.0

// A stitch is compared with the drawing in steps so short that the pen can stray only this much
// further between them.
const max_unseen = 0.25

pub table Fault | message: Str {
  incomplete    | "the sampler's points don't run from this outline's start to its end"
  skips_corner  | "the sampler's points miss a corner of this outline"
  off_the_line  | "the sampler put a point off this outline"
  too_long      | "the sampler made too long a stitch on this outline"
  cuts_a_bend   | "the sampler made a stitch that strays from this outline"
  too_small     | "this outline is too small to make a stitch"
}

pub data BadSamples { outline: Size, fault: Fault }

// Returns the segments of each outline in turn, in the order that they were drawn.
pub fn sample(outlines: [Outline], stitch_length: StitchLength) -> List<Segment> {
  claim if succeeds {
    rules.follow_the_drawing(result, outlines) and rules.are_short_enough(result, stitch_length)
  }

  var segments = List<Segment>()
  for index, outline in outlines {
    invariant rules.follow_the_drawing(segments, outlines[..index])
    invariant rules.are_short_enough(segments, stitch_length)

    samples = OldRouter.sample(outline, stitch_length)
    stitches = checked_stitches(outline, index, samples, stitch_length) catch fault {
      fail BadSamples { outline: index, fault }
    }

    prove rules.stitches_on(index, segments + stitches) == stitches
    prove every done in 0..index {
      rules.stitches_on(done, segments + stitches) == rules.stitches_on(done, segments)
    }

    segments.append(stitches)
  }

  segments
}

// Joins the samples of the outline that has this index, or fails if they don't follow it.
fn checked_stitches(
  outline: Outline,
  index: Size,
  samples: [Sample],
  stitch_length: StitchLength,
) -> List<Segment> {
  claim if succeeds {
    not result.is_empty()
      and rules.trace_parts(result, outline, rules.parts_in(outline))
      and rules.are_short_enough(result, stitch_length)
      and every stitch in result { stitch.outline == index }
  }

  if samples.is_empty() or samples[0].along != 0.0 { fail Fault.incomplete }
  if samples[0].point != outline.corner(0) { fail Fault.off_the_line }

  var stitches = List<Segment>(), part = 0
  spec var part_start = 0
  for at in 1..samples.size {
    invariant rules.trace_parts(stitches[..part_start], outline, part)
    invariant rules.start_along(stitches[part_start..], outline, part)
    invariant rules.needle_after(stitches[part_start..], outline, part) == samples[at - 1].point

    (from, to) = (samples[at - 1], samples[at])
    if part == outline.part_count() or not (from.along < to.along) { fail Fault.incomplete }
    check_step(outline, part, from, to, stitch_length)

    if from.point != to.point {
      stitch = Segment { from: from.point, to: to.point, outline: index }
      if leaves_a_straight_line(stitch, outline, part) { fail Fault.off_the_line }
      stitches.push(stitch)
    }

    if to.along - F64(part) == 1.0 {
      if to.point != outline.corner(part + 1) { fail Fault.off_the_line }
      prove rules.run_along(stitches[part_start..], outline, part)
      part += 1
      spec part_start = stitches.size
    }
  }

  if part != outline.part_count() { fail Fault.incomplete }
  if stitches.is_empty() { fail Fault.too_small }
  stitches
}

// Compares the step from one sample to the next with the pen's path between them.
fn check_step(outline: Outline, part: Size, from: Sample, to: Sample, stitch_length: StitchLength) {
  (start, end) = (from.along - F64(part), to.along - F64(part))
  if end > 1.0 { fail Fault.skips_corner }
  if not is_at(from.point, outline.at(part, start)) or not is_at(to.point, outline.at(part, end)) {
    fail Fault.off_the_line
  }

  // This is in half micrometres, and allows `max_rounding` at each end.
  longest = 2 * stitch_length + 3
  if 4 * from.point.distance_squared(to.point) > longest * longest { fail Fault.too_long }

  // While `t` goes on by h, the pen stays within acceleration * h² / 8 of a straight path.
  steps_per_part = (outline.max_acceleration(part) / (8.0 * max_unseen)).sqrt()
  probe_count = ((end - start) * steps_per_part).ceil().to_int()
    else panic("a part is no larger than the fabric")

  for step in 1..probe_count {
    pen = outline.at(part, start + (end - start) * F64(step) / F64(probe_count))
    if distance_to_stitch(pen, from.point, to.point) > max_bow + max_rounding {
      fail Fault.cuts_a_bend
    }
  }
}

// `check_step` sees this too, but in floating point, which the proof can't follow.
fn leaves_a_straight_line(stitch: Segment, outline: Outline, part: Size) -> Bool {
  claim result == not rules.keeps_to(outline, part, stitch)

  :lines(corners) = outline else return false
  if corners[part] == corners[part + 1] { return true }
  line = Segment { from: corners[part], to: corners[part + 1], outline: stitch.outline }
  not line.holds(stitch.from) or not line.holds(stitch.to)
}

fn is_at(point: Point, pen: Vec2<F64>) -> Bool { (point.vector() - pen).length() <= max_rounding }

fn distance_to_stitch(pen: Vec2<F64>, from: Point, to: Point) -> F64 {
  (offset, stitch) = (pen - from.vector(), to.vector() - from.vector())
  if from == to { return offset.length() }
  share = (offset.dot(stitch) / stitch.length_squared()).clamp(0.0, 1.0)
  (offset - stitch.scale(share)).length()
}
