// A segment is one stitch as the sampler placed it. The new route may split it where lines meet.
import ./geometry { Point }
import ./segment_rules as rules

// `outline` is an index into the design.
pub data Segment { from: Point, to: Point, outline: Size } where from != to

// How far along the segment a point is, scaled by the segment's length so that it's a whole number.
// It runs from 0 at `from` to `end()` at `to`.
pub fn Segment.position(self, point: Point) -> Int {
  (point.x - @from.x) * (@to.x - @from.x) + (point.y - @from.y) * (@to.y - @from.y)
}

pub fn Segment.end(self) -> Int { @from.distance_squared(@to) }

// How far to one side a point is, on the same scale. The sign tells the sides apart.
fn Segment.offset(self, point: Point) -> Int {
  (point.y - @from.y) * (@to.x - @from.x) - (point.x - @from.x) * (@to.y - @from.y)
}

// Whether a point is on the segment, give or take the micrometre that rounding may cost.
pub fn Segment.holds(self, point: Point) -> Bool {
  claim result == rules.is_on(self, point)

  offset = i128(@offset(point))
  0 <= @position(point) <= @end() and offset * offset <= @end()
}

// The point that's `part / whole` of the way along.
fn Segment.point_at(self, part: Int, whole: Int) -> Point {
  require 0 < part < whole
  claim rules.is_rounded_from(self, part, whole, result) and rules.is_on(self, result)

  point = Point {
    x: @from.x + share_of(@to.x - @from.x, part, whole),
    y: @from.y + share_of(@to.y - @from.y, part, whole),
  }

  proof rules.rounding_stays_on(self, part, whole, point)
  point
}

fn share_of(amount: Int, part: Int, whole: Int) -> Int {
  proved require 0 < part < whole
  claim rules.rounds_to(amount * part, whole, result)

  amount.mul_div(part, whole, :half_up) else panic("a share is no more than the whole")
}

pub fn Segment.nearest(self, point: Point) -> Point {
  claim rules.is_on(self, result)
  claim if rules.is_close(self, point) { rules.length_squared(point, result) <= 300 * 300 }

  proof rules.an_end_may_be_nearest(self, point)

  position = @position(point)
  if position <= 0 { return @from }
  if position >= @end() { return @to }
  if @holds(point) { return point }

  foot = @point_at(position, @end())
  proof rules.rounding_keeps_it_near(self, point, foot)
  foot
}

// A point on this segment and a point on the other, as near to each other as any.
pub fn Segment.closest_points(self, other: Segment) -> (Point, Point) {
  claim rules.is_on(self, result.0) and rules.is_on(other, result.1)
  claim if rules.touch(self, other) { rules.length_squared(result.0, result.1) <= 300 * 300 }
  claim never panics

  proof rules.a_touch_is_at_a_crossing_or_an_end(self, other)

  // Segments that don't cross are closest at an end of one of them.
  var best = (@from, other.nearest(@from))
  for pair in [
    (@to, other.nearest(@to)),
    (@nearest(other.from), other.from),
    (@nearest(other.to), other.to),
  ] {
    if pair.0.distance_squared(pair.1) < best.0.distance_squared(best.1) { best = pair }
  }

  // An end that's on the other segment is preferred to a crossing, which would split them both.
  if best.0 == best.1 or not @straddles(other) or not other.straddles(self) { return best }

  (before, after) = (other.offset(@from).abs(), other.offset(@to).abs())
  crossing = @point_at(before, before + after)
  proof rules.a_crossing_is_close(self, other, crossing)
  (crossing, other.nearest(crossing))
}

// Whether this segment's ends are on opposite sides of the line through the other.
fn Segment.straddles(self, other: Segment) -> Bool {
  other.offset(@from).sign() * other.offset(@to).sign() < 0
}
