// Exact geometry, as claims use it. It shares no code with the segment module.
part lemmas/rounding, lemmas/touching

import ./geometry { Point }
import ./segment { Segment }

// How far a point is along a segment, and to one side of it, each times the segment's length.
pub spec fn along(segment: Segment, point: Point) -> Int {
  (from, to) = (segment.from, segment.to)
  (point.x - from.x) * (to.x - from.x) + (point.y - from.y) * (to.y - from.y)
}

pub spec fn aside(segment: Segment, point: Point) -> Int {
  (from, to) = (segment.from, segment.to)
  (point.y - from.y) * (to.x - from.x) - (point.x - from.x) * (to.y - from.y)
}

pub spec fn length_squared(from: Point, to: Point) -> Int {
  (to.x - from.x) * (to.x - from.x) + (to.y - from.y) * (to.y - from.y)
}

// The point is between the segment's ends, and within a micrometre of its line.
pub spec fn is_on(segment: Segment, point: Point) -> Bool {
  end = length_squared(segment.from, segment.to)
  0 <= along(segment, point) <= end and aside(segment, point) * aside(segment, point) <= end
}

// A place on a segment is `part / whole` of the way along it, so it needn't be a whole micrometre.
// These are its coordinates, times `whole`.
pub spec fn x_at(segment: Segment, part: Int, whole: Int) -> Int {
  segment.from.x * whole + (segment.to.x - segment.from.x) * part
}

pub spec fn y_at(segment: Segment, part: Int, whole: Int) -> Int {
  segment.from.y * whole + (segment.to.y - segment.from.y) * part
}

// A gap is measured to a rounded point, so this is a micrometre less than the tolerance.
const sure_gap = 299

pub spec fn is_sure_gap(width: Int, height: Int, whole: Int) -> Bool {
  width * width + height * height <= sure_gap * sure_gap * whole * whole
}

pub spec fn touch_at(a: Segment, on_a: Int, b: Segment, on_b: Int, whole: Int) -> Bool {
  0 < whole
    and 0 <= on_a <= whole
    and 0 <= on_b <= whole
    and is_sure_gap(
      x_at(a, on_a, whole) - x_at(b, on_b, whole),
      y_at(a, on_a, whole) - y_at(b, on_b, whole),
      whole,
    )
}

// Some place on one segment is within 0.299 mm of some place on the other.
pub spec fn touch(a: Segment, b: Segment) -> Bool {
  opaque

  any on_a: Int, on_b: Int, whole: Int { touch_at(a, on_a, b, on_b, whole) }
}
