// Measures whether one path strays too far from another. A path is the stitches through a list of
// points, and lengths are in micrometres.
import vectors { Vec2, vec2 }
import ./geometry { Point }

// How far the machine's stitches and the stitch list's may be from each other.
pub const limit = 500

// The millionth is for floating point's own rounding, so that exactly the limit passes.
const radius = F64(limit) + 0.000_001

// Stitches are only compared with those that share a square of this size.
const cell_size = 2000

// The square of the distance from a point to the stitch from `a` to `b`, rounded up.
pub fn gap_squared(point: Point, a: Point, b: Point) -> Int {
  claim result <= a.distance_squared(point)

  along = (point.x - a.x) * (b.x - a.x) + (point.y - a.y) * (b.y - a.y)
  length_squared = a.distance_squared(b)
  if along <= 0 { return a.distance_squared(point) }
  if along >= length_squared { return b.distance_squared(point) }

  // By Pythagoras, less the square of the distance along the stitch.
  a.distance_squared(point) - square_over(along, length_squared)
}

fn square_over(amount: Int, whole: Int) -> Int {
  require 0 < amount < whole
  claim result >= 0

  Int(i128(amount) * i128(amount) / i128(whole))
}

// Whether every point along the path is within the limit of some stitch of the other.
pub fn stays_near(path: [Point], other: [Point]) -> Bool {
  var grid = Map<(Int, Int), List<Size>>()
  for at in 1..other.size {
    for_each_cell(other[at - 1], other[at], limit, cell => grid.get_or_insert(cell, []).push(at))
  }

  for at in 1..path.size {
    (from, to) = (path[at - 1], path[at])
    var near = List<Portion>()
    for_each_cell(from, to, 0, cell => {
      residents = grid.get(cell) else return
      near.append(residents.filter_map(end => near_stitch(from, to, other[end - 1], other[end])))
    })

    if not cover_the_stitch(near) { return false }
  }

  true
}

fn for_each_cell(a: Point, b: Point, margin: Int, visit: fn((Int, Int))) {
  for column in cell_of(min(a.x, b.x) - margin)..=cell_of(max(a.x, b.x) + margin) {
    for row in cell_of(min(a.y, b.y) - margin)..=cell_of(max(a.y, b.y) + margin) {
      visit((column, row))
    }
  }
}

fn cell_of(coordinate: Int) -> Int { coordinate.floor_div(cell_size) }

// Part of a stitch, which runs from 0 at its start to 1 at its end.
data Portion { start: F64, end: F64 }

fn Portion.between(start: F64, end: F64) -> Portion? {
  if start <= end { Portion { start, end } } else { none }
}

fn cover_the_stitch(take portions: List<Portion>) -> Bool {
  portions.sort_by(portion => portion.start)
  var reached = 0.0
  for portion in portions {
    if portion.start > reached { return false }
    reached = max(reached, portion.end)
  }

  reached >= 1.0
}

// The part of the stitch from `from` to `to` that's within the limit of the one from `a` to `b`.
// That area is a disc round each end and the strip between them. It's convex, so there's one part.
fn near_stitch(from: Point, to: Point, a: Point, b: Point) -> Portion? {
  (start, step) = (from.vector() - a.vector(), to.vector() - from.vector())
  span = b.vector() - a.vector()
  near_an_end = joined(in_disc(start, step, radius), in_disc(start - span, step, radius))
  joined(near_an_end, in_strip(start, step, span))
}

fn joined(first: Portion?, second: Portion?) -> Portion? {
  a = first else return second
  b = second else return first
  Portion { start: min(a.start, b.start), end: max(a.end, b.end) }
}

// The part of a stitch that's within `reach` of the origin.
fn in_disc(start: Vec2<F64>, step: Vec2<F64>, reach: F64) -> Portion? {
  step_squared = step.length_squared()
  if step_squared == 0.0 {
    return if start.length() <= reach { Portion { start: 0.0, end: 1.0 } } else { none }
  }

  nearest = -start.dot(step) / step_squared
  room = reach * reach - (start + step.scale(nearest)).length_squared()
  if room < 0.0 { return none }

  half = (room / step_squared).sqrt()
  Portion.between(max(nearest - half, 0.0), min(nearest + half, 1.0))
}

// The part of a stitch that's beside the line from the origin to `span`, and within the limit of
// it.
fn in_strip(start: Vec2<F64>, step: Vec2<F64>, span: Vec2<F64>) -> Portion? {
  (ahead, half) = (try span.normalize(), span.length() / 2.0)
  along = try in_disc(vec2(ahead.dot(start) - half, 0.0), vec2(ahead.dot(step), 0.0), half)
  across = try in_disc(vec2(ahead.cross(start), 0.0), vec2(ahead.cross(step), 0.0), radius)
  Portion.between(max(along.start, across.start), min(along.end, across.end))
}
