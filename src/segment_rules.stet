// Exact geometry, as claims use it. It shares no code with the segment module.
part lemmas/rounding

import ./geometry { Point }
import ./segment { Segment }

// How far a point is along a segment, and to one side of it, each times the segment's length.
pub spec fn along(segment: Segment, point: Point) -> Int {
  (from, to) = (segment.from, segment.to)
  (point.x - from.x) * (to.x - from.x) + (point.y - from.y) * (to.y - from.y)
}

pub spec fn aside(segment: Segment, point: Point) -> Int {
  (from, to) = (segment.from, segment.to)
  (point.y - from.y) * (to.x - from.x) - (point.x - from.x) * (to.y - from.y)
}

pub spec fn length_squared(from: Point, to: Point) -> Int {
  (to.x - from.x) * (to.x - from.x) + (to.y - from.y) * (to.y - from.y)
}

// The point is between the segment's ends, and within a micrometre of its line.
pub spec fn is_on(segment: Segment, point: Point) -> Bool {
  end = length_squared(segment.from, segment.to)
  0 <= along(segment, point) <= end and aside(segment, point) * aside(segment, point) <= end
}
