// Calls the old sampler, and checks its points against the drawing before anything relies on them.
import vectors { Vec2 }
import ./geometry { Point }
import ./old_router { OldRouter, Sample, StitchLength }
import ./outline { Outline }
import ./segment { Segment }

// The sampler rounds each point to a whole micrometre.
const max_rounding = 0.75

// How far a curve may bow away from the straight stitch that stands for it.
const max_bow = 50.0

// A stitch is compared with the drawing at this many steps along it.
const probe_count = 16

pub table Fault | message: Str {
  incomplete    | "the sampler's points don't run from this outline's start to its end"
  skips_corner  | "the sampler's points miss a corner of this outline"
  off_the_line  | "the sampler put a point off this outline"
  too_long      | "the sampler made too long a stitch on this outline"
  cuts_a_bend   | "the sampler made a stitch that strays from this outline"
  too_small     | "this outline is too small to make a stitch"
}

pub data BadSamples { outline: Size, fault: Fault }

// Returns the segments of each outline in turn, in the order that they were drawn.
pub fn sample(outlines: [Outline], stitch_length: StitchLength) -> List<Segment> {
  var segments = List<Segment>()
  for index, outline in outlines {
    samples = OldRouter.sample(outline, stitch_length)
    check(outline, samples, stitch_length) catch fault { fail BadSamples { outline: index, fault } }
    for at in 1..samples.size {
      (from, to) = (samples[at - 1].point, samples[at].point)
      if from != to { segments.push(Segment { from, to, outline: index }) }
    }
  }

  segments
}

fn check(outline: Outline, samples: [Sample], stitch_length: StitchLength) {
  if samples.is_empty() or samples[0].along != 0.0 { fail Fault.incomplete }

  var part = 0
  for at in 1..samples.size {
    (from, to) = (samples[at - 1], samples[at])
    if part == outline.part_count() or not (from.along < to.along) { fail Fault.incomplete }

    (start, end) = (from.along - F64(part), to.along - F64(part))
    if end > 1.0 { fail Fault.skips_corner }
    if not is_at(from.point, outline.at(part, start))
        or not is_at(to.point, outline.at(part, end)) {
      fail Fault.off_the_line
    }

    if from.point.distance(to.point) > F64(stitch_length) + 2.0 * max_rounding {
      fail Fault.too_long
    }

    for step in 1..probe_count {
      pen = outline.at(part, start + (end - start) * F64(step) / F64(probe_count))
      if distance_to_stitch(pen, from.point, to.point) > max_bow + max_rounding {
        fail Fault.cuts_a_bend
      }
    }

    if end == 1.0 { part += 1 }
  }

  if part != outline.part_count() { fail Fault.incomplete }
  if samples.all(each_sample => each_sample.point == samples[0].point) { fail Fault.too_small }
}

fn is_at(point: Point, pen: Vec2<F64>) -> Bool { (point.vector() - pen).length() <= max_rounding }

fn distance_to_stitch(pen: Vec2<F64>, from: Point, to: Point) -> F64 {
  (offset, stitch) = (pen - from.vector(), to.vector() - from.vector())
  if from == to { return offset.length() }
  share = (offset.dot(stitch) / stitch.length_squared()).clamp(0.0, 1.0)
  (offset - stitch.scale(share)).length()
}
