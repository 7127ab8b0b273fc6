// Why it's enough to look for a touch at a crossing and at the four ends of two segments.
part of segment_rules

// The point is within the sure gap of the nearest place on the segment.
pub spec fn is_close(segment: Segment, point: Point) -> Bool {
  end = length_squared(segment.from, segment.to)
  is_close_to_axis(along(segment, point), aside(segment, point), end)
}

// The same, in the segment's own coordinates, where it runs from 0,0 to end,0.
spec fn is_close_to_axis(x: Int, y: Int, end: Int) -> Bool {
  beyond = if x <= 0 { x } else if x >= end { x - end } else { 0 }
  beyond * beyond + y * y <= sure_gap * sure_gap * end
}

// Beyond an end of the segment, the nearest place is that end.
pub proof fn an_end_may_be_nearest(segment: Segment, point: Point) {
  spec end = length_squared(segment.from, segment.to)
  claim if is_close(segment, point) and along(segment, point) <= 0 {
    length_squared(point, segment.from) <= 300 * 300
  }

  claim if is_close(segment, point) and along(segment, point) >= end {
    length_squared(point, segment.to) <= 300 * 300
  }

  spec (from, to) = (segment.from, segment.to)
  spec (width, height) = (to.x - from.x, to.y - from.y)
  spec (x, y) = (along(segment, point), aside(segment, point))
  turning_keeps_a_gap(point.x - from.x, point.y - from.y, width, height, 1, x, y, end)
  turning_keeps_a_gap(point.x - to.x, point.y - to.y, width, height, 1, x - end, y, end)
}

pub spec fn straddles(a: Segment, b: Segment) -> Bool {
  aside(b, a.from) < 0 < aside(b, a.to) or aside(b, a.to) < 0 < aside(b, a.from)
}

pub spec fn has_a_close_end(a: Segment, b: Segment) -> Bool {
  is_close(b, a.from) or is_close(b, a.to) or is_close(a, b.from) or is_close(a, b.to)
}

pub proof fn touching_is_mutual(a: Segment, b: Segment) {
  claim if touch(a, b) { touch(b, a) }
}

pub proof fn a_touch_is_at_a_crossing_or_an_end(a: Segment, b: Segment) {
  claim if touch(a, b) {
    (straddles(a, b) and straddles(b, a)) or has_a_close_end(a, b)
  }

  prove every on_a: Int, on_b: Int, whole: Int {
    if touch_at(a, on_a, b, on_b, whole) and not straddles(b, a) { has_a_close_end(b, a) }
  } by {
    an_end_is_close(b, on_b, a, on_a, whole)
  }
}

// In b's coordinates, times `whole`, the place that's `part / whole` of the way along a.
spec fn along_at(b: Segment, a: Segment, part: Int, whole: Int) -> Int {
  mix(along(b, a.from), along(b, a.to), part, whole)
}

spec fn aside_at(b: Segment, a: Segment, part: Int, whole: Int) -> Int {
  mix(aside(b, a.from), aside(b, a.to), part, whole)
}

spec fn mix(from: Int, to: Int, part: Int, whole: Int) -> Int { from * whole + (to - from) * part }

// A gap in the coordinates of a segment that runs to `end`, times `whole`.
spec fn is_narrow(x: Int, y: Int, whole: Int, end: Int) -> Bool {
  x * x + y * y <= sure_gap * sure_gap * whole * whole * end
}

// A gap is the same in b's coordinates.
proof fn seen_from(a: Segment, on_a: Int, b: Segment, on_b: Int, whole: Int) {
  require 0 < whole, 0 <= on_a <= whole, 0 <= on_b <= whole

  spec end = length_squared(b.from, b.to)
  claim end > 0
  claim touch_at(a, on_a, b, on_b, whole)
    == is_narrow(along_at(b, a, on_a, whole) - on_b * end, aside_at(b, a, on_a, whole), whole, end)

  spec (x, y) =
    (x_at(a, on_a, whole) - x_at(b, on_b, whole), y_at(a, on_a, whole) - y_at(b, on_b, whole))
  spec (width, height) = (b.to.x - b.from.x, b.to.y - b.from.y)
  turning_keeps_a_gap(
    x,
    y,
    width,
    height,
    whole,
    along_at(b, a, on_a, whole) - on_b * end,
    aside_at(b, a, on_a, whole),
    end,
  )
}

proof fn turning_keeps_a_gap(
  x: Int,
  y: Int,
  width: Int,
  height: Int,
  whole: Int,
  forward: Int,
  sideways: Int,
  end: Int,
) {
  require width != 0 or height != 0, end == width * width + height * height
  require forward == x * width + y * height, sideways == y * width - x * height
  claim end > 0 and is_sure_gap(x, y, whole) == is_narrow(forward, sideways, whole, end)

  prove forward * forward + sideways * sideways == (x * x + y * y) * end
}

// No place on a segment is nearer to a point than the one that `is_close` measures to.
proof fn any_place_will_do(segment: Segment, part: Int, whole: Int, point: Point) {
  require 0 < whole, 0 <= part <= whole
  require is_sure_gap(
    point.x * whole - x_at(segment, part, whole),
    point.y * whole - y_at(segment, part, whole),
    whole,
  )
  claim is_close(segment, point)

  spec (x, y) =
    (point.x * whole - x_at(segment, part, whole), point.y * whole - y_at(segment, part, whole))
  spec (width, height) = (segment.to.x - segment.from.x, segment.to.y - segment.from.y)
  spec (forward, sideways) = (along(segment, point), aside(segment, point))
  spec end = length_squared(segment.from, segment.to)
  turning_keeps_a_gap(
    x,
    y,
    width,
    height,
    whole,
    forward * whole - part * end,
    sideways * whole,
    end,
  )
  any_place_on_the_axis_will_do(forward, sideways, part, whole, end)
}

proof fn any_place_on_the_axis_will_do(x: Int, y: Int, part: Int, whole: Int, end: Int) {
  require 0 < whole, 0 <= part <= whole, 0 < end
  require is_narrow(x * whole - part * end, y * whole, whole, end)
  claim is_close_to_axis(x, y, end)

  spec beyond = if x <= 0 { x } else if x >= end { x - end } else { 0 }
  squares_keep_order(beyond * whole, x * whole - part * end)
}

pub proof fn squares_keep_order(small: Int, large: Int) {
  require small.abs() <= large.abs()
  claim small * small <= large * large
}

// If the touch is beyond an end of b, that end is close. Otherwise slide along a, toward b's line,
// until a ends or an end of b is alongside.
proof fn an_end_is_close(a: Segment, on_a: Int, b: Segment, on_b: Int, whole: Int) {
  require touch_at(a, on_a, b, on_b, whole), not straddles(a, b)
  claim has_a_close_end(a, b)

  spec end = length_squared(b.from, b.to)
  spec (x, y) = (along_at(b, a, on_a, whole), aside_at(b, a, on_a, whole))
  seen_from(a, on_a, b, on_b, whole)
  mul_monotonic(on_b, whole, end)
  if x <= 0 {
    an_end_of_b_is_close(a, on_a, whole, b, 0)
  } else if x >= whole * end {
    an_end_of_b_is_close(a, on_a, whole, b, end)
  } else {
    slide(a, on_a, whole, b)
  }
}

// `edge` is that end's place in b's coordinates.
proof fn an_end_of_b_is_close(a: Segment, part: Int, whole: Int, b: Segment, edge: Int) {
  spec end = length_squared(b.from, b.to)

  require 0 < whole, 0 <= part <= whole, edge == 0 or edge == end
  require is_narrow(
    along_at(b, a, part, whole) - whole * edge,
    aside_at(b, a, part, whole),
    whole,
    end,
  )

  claim is_close(a, b.from) or is_close(a, b.to)

  if edge == 0 {
    seen_from(a, part, b, 0, whole)
    any_place_will_do(a, part, whole, b.from)
  } else {
    seen_from(a, part, b, whole, whole)
    any_place_will_do(a, part, whole, b.to)
  }
}

proof fn slide(a: Segment, part: Int, whole: Int, b: Segment) {
  spec end = length_squared(b.from, b.to)

  require 0 < whole, 0 <= part <= whole, 0 < end, not straddles(a, b)
  require 0 < along_at(b, a, part, whole) < whole * end
  require is_narrow(0, aside_at(b, a, part, whole), whole, end)

  claim has_a_close_end(a, b)

  spec (x0, y0, x1, y1) = (along(b, a.from), aside(b, a.from), along(b, a.to), aside(b, a.to))
  if y0.abs() <= y1.abs() {
    slide_to_the_start(x0, y0, x1, y1, part, whole, end)
    if x0 < 0 { an_end_of_b_is_close(a, -x0, x1 - x0, b, 0) }
    if x0 > end { an_end_of_b_is_close(a, x0 - end, x0 - x1, b, end) }
  } else {
    slide_to_the_start(x1, y1, x0, y0, whole - part, whole, end)
    if x1 < 0 { an_end_of_b_is_close(a, x0, x0 - x1, b, 0) }
    if x1 > end { an_end_of_b_is_close(a, end - x0, x1 - x0, b, end) }
  }
}

proof fn slide_to_the_start(x0: Int, y0: Int, x1: Int, y1: Int, part: Int, whole: Int, end: Int) {
  require 0 < whole, 0 <= part <= whole, 0 < end, 0 <= y0 <= y1 or y1 <= y0 <= 0
  require 0 < mix(x0, x1, part, whole) < whole * end
  require is_narrow(0, mix(y0, y1, part, whole), whole, end)
  claim if 0 <= x0 <= end { is_close_to_axis(x0, y0, end) }
  claim if x0 < 0 {
    x1 > 0 and is_narrow(0, mix(y0, y1, -x0, x1 - x0), x1 - x0, end)
  }

  claim if x0 > end {
    x1 < end and is_narrow(0, mix(y0, y1, x0 - end, x0 - x1), x0 - x1, end)
  }

  earlier_is_nearer(y0, y1, part, whole, 0, 1, end)
  if x0 < 0 { earlier_is_nearer(y0, y1, part, whole, -x0, x1 - x0, end) }

  if x0 > end {
    earlier_is_nearer(y0, y1, part, whole, x0 - end, x0 - x1, end)
  }
}

proof fn earlier_is_nearer(
  y0: Int,
  y1: Int,
  part: Int,
  whole: Int,
  new_part: Int,
  new_whole: Int,
  end: Int,
) {
  require 0 < whole, 0 < new_whole, 0 <= new_part, new_part * whole <= part * new_whole
  require 0 <= y0 <= y1 or y1 <= y0 <= 0, is_narrow(0, mix(y0, y1, part, whole), whole, end)
  claim is_narrow(0, mix(y0, y1, new_part, new_whole), new_whole, end)

  spec (y, new_y) = (mix(y0, y1, part, whole), mix(y0, y1, new_part, new_whole))

  a_smaller_share_is_narrow(y, whole, new_y, new_whole, end)
}

proof fn a_smaller_share_is_narrow(y: Int, whole: Int, new_y: Int, new_whole: Int, end: Int) {
  require 0 < whole, (new_y * whole).abs() <= (y * new_whole).abs(), is_narrow(0, y, whole, end)
  claim is_narrow(0, new_y, new_whole, end)

  squares_keep_order(new_y * whole, y * new_whole)
}

// Along one axis, the gap between two segments' extents is no wider than the sure gap.
pub spec fn extents_are_near(a_from: Int, a_to: Int, b_from: Int, b_to: Int) -> Bool {
  min(a_from, a_to) <= max(b_from, b_to) + sure_gap
    and min(b_from, b_to) <= max(a_from, a_to) + sure_gap
}

pub spec fn boxes_are_near(a: Segment, b: Segment) -> Bool {
  extents_are_near(a.from.x, a.to.x, b.from.x, b.to.x)
    and extents_are_near(a.from.y, a.to.y, b.from.y, b.to.y)
}

pub proof fn touching_boxes_are_near(a: Segment, b: Segment) {
  require touch(a, b)
  claim boxes_are_near(a, b)

  prove every on_a: Int, on_b: Int, whole: Int {
    if touch_at(a, on_a, b, on_b, whole) { boxes_are_near(a, b) }
  } by {
    a_side_is_no_longer(
      x_at(a, on_a, whole) - x_at(b, on_b, whole),
      y_at(a, on_a, whole) - y_at(b, on_b, whole),
      whole,
    )
    near_places_have_near_extents(a.from.x, a.to.x, on_a, b.from.x, b.to.x, on_b, whole)
    near_places_have_near_extents(a.from.y, a.to.y, on_a, b.from.y, b.to.y, on_b, whole)
  }
}

proof fn a_side_is_no_longer(width: Int, height: Int, whole: Int) {
  require 0 < whole, is_sure_gap(width, height, whole)
  claim width.abs() <= sure_gap * whole and height.abs() <= sure_gap * whole
}

proof fn near_places_have_near_extents(
  a0: Int,
  a1: Int,
  on_a: Int,
  b0: Int,
  b1: Int,
  on_b: Int,
  whole: Int,
) {
  require 0 < whole, 0 <= on_a <= whole, 0 <= on_b <= whole
  require (mix(a0, a1, on_a, whole) - mix(b0, b1, on_b, whole)).abs() <= sure_gap * whole
  claim extents_are_near(a0, a1, b0, b1)
}
