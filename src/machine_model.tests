// What a machine file should sew, worked out from the stitch list's rows in floating point. It
// calls none of the program's code. Lengths are in tenths of a millimetre, with y running down.
import ./made_up { Row }

pub data Hole { x: F64, y: F64 }

// Each shape has a hole for each of its stitches, measured from the hoop's centre.
pub data Sewing { shapes: List<List<Hole>>, width: F64, height: F64, left_out: Int }

pub data TooSmall { design_line: Int }

fn nearest(x: F64, y: F64) -> Hole { Hole { x: (x + 0.5).floor(), y: (y + 0.5).floor() } }
fn distance(a: Hole, b: Hole) -> F64 { (b.x - a.x).hypot(b.y - a.y) }

// Leaves out every place that's under `shortest` from the last one kept, however far that strays.
pub fn sew(rows: [Row], shortest: Int) -> Sewing {
  var kept = List<List<Hole>>()
  for shape in rows.chunks_by(row => row.run) { kept.push(keep(shape, shortest)) }

  all = kept.flat_map(holes => holes)
  (across, down) = (all.sorted_by(hole => hole.x), all.sorted_by(hole => hole.y))
  (left, right) = (across[0].x, across[all.size - 1].x)
  (top, bottom) = (down[0].y, down[all.size - 1].y)
  centre = nearest((left + right) / 2.0, (top + bottom) / 2.0)
  shapes = kept.map(holes => {
    lock(split(holes)).map(hole => Hole { x: hole.x - centre.x, y: hole.y - centre.y })
  })

  Sewing { shapes, width: right - left, height: bottom - top, left_out: rows.size - all.size }
}

fn keep(shape: [Row], shortest: Int) -> List<Hole> {
  holes = shape.map(row => nearest(F64(row.line.1.x) / 100.0, F64(row.line.1.y) / 100.0))
  var kept: List<Hole> = [holes[0]]
  for hole in holes {
    if distance(kept[kept.size - 1], hole) >= F64(shortest) { kept.push(hole) }
  }

  if kept.size == 1 {
    fail TooSmall { design_line: shape.filter_map(row => row.outline).sorted()[0] + 1 }
  }

  kept
}

fn split(holes: [Hole]) -> List<Hole> {
  var all: List<Hole> = [holes[0]]
  for at in 1..holes.size {
    (from, to) = (holes[at - 1], holes[at])
    if (to.x - from.x).abs() > 121.0 or (to.y - from.y).abs() > 121.0 {
      all.push(nearest((from.x + to.x) / 2.0, (from.y + to.y) / 2.0))
    }

    all.push(to)
  }

  all
}

fn lock(holes: [Hole]) -> List<Hole> {
  backward = holes.reversed()
  [holes[0]] + lock_at(holes[0], holes[1]) + holes[1..] + lock_at(backward[0], backward[1])
}

fn lock_at(end: Hole, next: Hole) -> List<Hole> {
  share = min(10.0 / distance(end, next), 1.0)
  turn = nearest(end.x + (next.x - end.x) * share, end.y + (next.y - end.y) * share)
  [turn, end, turn, end]
}

// How many jumps come before each shape.
pub fn Sewing.jump_counts(self) -> List<Int> {
  var needle = Hole { x: 0.0, y: 0.0 }, counts = List<Int>()
  for holes in @shapes {
    var count = 3
    while F64(count) * 121.0 < max((holes[0].x - needle.x).abs(), (holes[0].y - needle.y).abs()) {
      count += 1
    }

    counts.push(count)
    needle = holes[holes.size - 1]
  }

  counts
}

pub fn Sewing.summary(self) -> Text {
  size = "{(@width / 10.0).to_fixed(1)} x {(@height / 10.0).to_fixed(1)} mm"
  "Machine file: {size}, stitches {@shapes.sum(holes => holes.size)}, left out {@left_out}\n"
}

// For each shape, whether neither's stitches stray over 0.5 mm from the other's, at any point along
// them. The whole sewing is laid on the stitch list so that their first places meet.
pub fn are_close(shapes: [List<Hole>], rows: [Row]) -> List<Bool> {
  (start, first) = (nearest(exact(rows[0]).x, exact(rows[0]).y), shapes[0][0])
  rows.chunks_by(row => row.run).map(shape => {
    listed = shape.map(row => exact(row))
    sewn = shapes[shape[0].run].map(hole => {
      Hole { x: start.x + hole.x - first.x, y: start.y + hole.y - first.y }
    })

    stays_near(sewn, listed) and stays_near(listed, sewn)
  })
}

fn exact(row: Row) -> Hole {
  Hole { x: F64(row.line.1.x) / 100.0, y: F64(row.line.1.y) / 100.0 }
}

fn stays_near(holes: [Hole], others: [Hole]) -> Bool {
  var stitch = 0
  for at in 1..holes.size {
    stitch = follow(holes[at - 1], holes[at], others, stitch) else return false
  }

  true
}

// A line is near a stitch if both of its ends are. Otherwise each half of it is tried. Returns the
// stitch that the line ends near, so that the next search can start there.
fn follow(from: Hole, to: Hole, others: [Hole], start: Int) -> Int? {
  first = try find_stitch(from, others, start)
  last = try find_stitch(to, others, first)
  if first == last or is_near(from, others, last) or distance(from, to) < 0.000_01 { return last }

  middle = Hole { x: (from.x + to.x) / 2.0, y: (from.y + to.y) / 2.0 }
  follow(middle, to, others, try follow(from, middle, others, first))
}

fn find_stitch(hole: Hole, others: [Hole], start: Int) -> Int? {
  for away in 0..others.size {
    if start + away + 1 < others.size and is_near(hole, others, start + away) {
      return start + away
    }

    if away < start and is_near(hole, others, start - away - 1) { return start - away - 1 }
  }

  none
}

fn is_near(hole: Hole, others: [Hole], stitch: Int) -> Bool {
  (from, to) = (others[stitch], others[stitch + 1])
  (x, y) = (to.x - from.x, to.y - from.y)
  share = (((hole.x - from.x) * x + (hole.y - from.y) * y) / (x * x + y * y)).clamp(0.0, 1.0)
  distance(hole, Hole { x: from.x + share * x, y: from.y + share * y }) <= 5.000_000_01
}
