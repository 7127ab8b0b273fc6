// Why a point on a segment is still on it after it's rounded to whole micrometres.
part of segment_rules

// No whole number is nearer to `amount / whole` than this one.
pub spec fn rounds_to(amount: Int, whole: Int, rounded: Int) -> Bool {
  -whole <= 2 * (rounded * whole - amount) <= whole
}

// The point is the place that's `part / whole` of the way along the segment, rounded.
pub spec fn is_rounded_from(segment: Segment, part: Int, whole: Int, point: Point) -> Bool {
  (from, to) = (segment.from, segment.to)
  0 < part < whole
    and rounds_to((to.x - from.x) * part, whole, point.x - from.x)
    and rounds_to((to.y - from.y) * part, whole, point.y - from.y)
}

pub proof fn rounding_stays_on(segment: Segment, part: Int, whole: Int, point: Point) {
  require is_rounded_from(segment, part, whole, point)
  claim is_on(segment, point)

  spec (width, height) = (segment.to.x - segment.from.x, segment.to.y - segment.from.y)
  spec (x, y) = (point.x - segment.from.x, point.y - segment.from.y)
  a_share_is_within(width, part, whole, x)
  a_share_is_within(height, part, whole, y)
  rounding_strays_little(width, height, part, whole, x, y)
}

pub proof fn a_share_is_within(amount: Int, part: Int, whole: Int, share: Int) {
  require 0 < part < whole, rounds_to(amount * part, whole, share)
  claim min(amount, 0) <= share <= max(amount, 0)
  claim 0 <= share * amount <= amount * amount
}

proof fn rounding_strays_little(width: Int, height: Int, part: Int, whole: Int, x: Int, y: Int) {
  require 0 < whole, rounds_to(width * part, whole, x), rounds_to(height * part, whole, y)

  spec stray = y * width - x * height
  claim stray * stray <= width * width + height * height

  spec (error_x, error_y) = (x * whole - width * part, y * whole - height * part)
  prove whole * stray == error_y * width - error_x * height
  prove error_x * error_x + error_y * error_y <= whole * whole
  prove (whole * stray) * (whole * stray)
    <= (error_x * error_x + error_y * error_y) * (width * width + height * height)
  prove (whole * stray) * (whole * stray) <= whole * whole * (width * width + height * height)
}
