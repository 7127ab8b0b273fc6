// Why a point on a segment is still on it after it's rounded to whole micrometres.
part of segment_rules

// No whole number is nearer to `amount / whole` than this one.
pub spec fn rounds_to(amount: Int, whole: Int, rounded: Int) -> Bool {
  -whole <= 2 * (rounded * whole - amount) <= whole
}

// The point is the place that's `part / whole` of the way along the segment, rounded.
pub spec fn is_rounded_from(segment: Segment, part: Int, whole: Int, point: Point) -> Bool {
  (from, to) = (segment.from, segment.to)
  0 < part < whole
    and rounds_to((to.x - from.x) * part, whole, point.x - from.x)
    and rounds_to((to.y - from.y) * part, whole, point.y - from.y)
}

pub proof fn rounding_stays_on(segment: Segment, part: Int, whole: Int, point: Point) {
  require is_rounded_from(segment, part, whole, point)
  claim is_on(segment, point)

  spec (width, height) = (segment.to.x - segment.from.x, segment.to.y - segment.from.y)
  spec (x, y) = (point.x - segment.from.x, point.y - segment.from.y)
  a_share_is_within(width, part, whole, x)
  a_share_is_within(height, part, whole, y)
  rounding_strays_little(width, height, part, whole, x, y)
}

pub proof fn a_share_is_within(amount: Int, part: Int, whole: Int, share: Int) {
  require 0 < part < whole, rounds_to(amount * part, whole, share)
  claim min(amount, 0) <= share <= max(amount, 0)
  claim 0 <= share * amount <= amount * amount
}

proof fn rounding_strays_little(width: Int, height: Int, part: Int, whole: Int, x: Int, y: Int) {
  require 0 < whole, rounds_to(width * part, whole, x), rounds_to(height * part, whole, y)

  spec stray = y * width - x * height
  claim stray * stray <= width * width + height * height

  spec (error_x, error_y) = (x * whole - width * part, y * whole - height * part)

  // The exact place is on the line, so only the errors move the point to one side.
  prove whole * stray == error_y * width - error_x * height
  prove error_x * error_x + error_y * error_y <= whole * whole
  prove (whole * stray) * (whole * stray)
    <= (error_x * error_x + error_y * error_y) * (width * width + height * height)
  prove (whole * stray) * (whole * stray) <= whole * whole * (width * width + height * height)
}

// Rounding the nearest place on a segment adds less than a micrometre to a gap.
pub proof fn rounding_keeps_it_near(segment: Segment, point: Point, foot: Point) {
  spec end = length_squared(segment.from, segment.to)

  require is_rounded_from(segment, along(segment, point), end, foot)

  claim if is_close(segment, point) { length_squared(point, foot) <= 300 * 300 }

  spec (part, sideways) = (along(segment, point), aside(segment, point))
  spec (x, y) = (x_at(segment, part, end), y_at(segment, part, end))
  spec (width, height) = (segment.to.x - segment.from.x, segment.to.y - segment.from.y)
  if is_close(segment, point) {
    mul_monotonic(sideways * sideways, sure_gap * sure_gap * end, end * end)
    turning_keeps_a_gap(
      point.x * end - x,
      point.y * end - y,
      width,
      height,
      end,
      0,
      sideways * end,
      end,
    )
    a_rounded_gap_is_small(
      point.x * end - x,
      point.y * end - y,
      end,
      point.x - foot.x,
      point.y - foot.y,
    )
  }
}

proof fn a_rounded_gap_is_small(width: Int, height: Int, whole: Int, x: Int, y: Int) {
  require 0 < whole, is_sure_gap(width, height, whole)
  require rounds_to(width, whole, x), rounds_to(height, whole, y)
  claim x * x + y * y <= 300 * 300

  spec (error_x, error_y) = (x * whole - width, y * whole - height)
  squares_keep_order(0, width - sure_gap * error_x)
  squares_keep_order(0, height - sure_gap * error_y)
}

// The place where two segments cross is on both, so once it's rounded it's still close to b.
pub proof fn a_crossing_is_close(a: Segment, b: Segment, crossing: Point) {
  spec (before, after) = (aside(b, a.from).abs(), aside(b, a.to).abs())

  require straddles(a, b), straddles(b, a), is_rounded_from(a, before, before + after, crossing)

  claim is_close(b, crossing)

  spec (on_b, whole) = (aside(a, b.from).abs(), before + after)
  prove x_at(a, before, whole) == x_at(b, on_b, whole)
  prove y_at(a, before, whole) == y_at(b, on_b, whole)
  squares_keep_order(crossing.x * whole - x_at(b, on_b, whole), whole)
  squares_keep_order(crossing.y * whole - y_at(b, on_b, whole), whole)
  any_place_will_do(b, on_b, whole, crossing)
}

// Two points on a segment are at most its length apart along it, and 2 micrometres across it.
pub proof fn a_piece_is_barely_longer(segment: Segment, from: Point, to: Point) {
  require is_on(segment, from), is_on(segment, to)

  spec end = length_squared(segment.from, segment.to)
  claim length_squared(from, to) <= end + 4

  spec forward = along(segment, to) - along(segment, from)
  spec sideways = aside(segment, to) - aside(segment, from)
  prove forward * forward + sideways * sideways == length_squared(from, to) * end
}
