// Makes up designs, and judges a stitch list by the spec's rules, as an embroiderer would with the
// drawing and a ruler. It knows nothing of segments, contacts or the graph.
import math { tau }
import random
import ./geometry { Point }
import ./ruler
import ./sketch { point }

// Few rows and columns, so that outlines often cross, overlap and meet. `nudge` makes near misses.
type Slot = Int where 0 <= it <= 6
type Nudge = Int where 0 <= it <= 400
pub data Dot { column: Slot, row: Slot, nudge: Nudge }

pub type Doodle =
  | line(Dot, Dot)
  | triangle(Dot, Dot, Dot)
  | circle(Dot, Slot)
  | curve(Dot, Dot, Dot, Dot)

pub fn Doodle.random(edit rng: random.Rng) -> Doodle {
  dots = List.filled_by(4, _ => Dot {
    column: rng.below(7),
    row: rng.below(7),
    nudge: rng.below(2) * rng.below(401),
  })

  match rng.below(5) {
    0 => :triangle(dots[0], dots[1], dots[2])
    1 => :circle(dots[0], dots[1].row)
    2 => :curve(dots[0], dots[1], dots[2], dots[3])
    else => :line(dots[0], dots[1])
  }
}

// The patch of fabric that doodles are drawn on. At a scale of 1, its rows and columns are 2 mm
// apart, and doodles stay within 12 mm of its center.
pub data Patch { center: Point = Point { x: 6000, y: 6000 }, scale: Size = 1 }

// A patch of this scale that's often against an edge of the fabric.
pub fn Patch.random(edit rng: random.Rng, scale: Size) -> Patch {
  edge = geometry.max_coordinate - 12_000 * scale
  center = List.filled_by(2, _ => [-edge, 0, edge, rng.below(2 * edge) - edge][rng.below(4)])
  Patch { center: point(center[0], center[1]), scale }
}

fn Patch.point(self, dot: Dot) -> Point {
  point(
    @center.x + (dot.column - 3) * 2000 * @scale + dot.nudge,
    @center.y + (dot.row - 3) * 2000 * @scale + dot.nudge / 3,
  )
}

fn Patch.words(self, dots: [Dot]) -> Text {
  dots.map(dot => "{F64(@point(dot).x) / 1000.0},{F64(@point(dot).y) / 1000.0}").join(" ")
}

// A doodle's line in the design, and places along it, close enough that joining them strays under
// 0.01 mm.
pub data Figure { text: Text, pen: List<Point> }

pub data Design { text: Text, figures: List<Figure> }

// Leaves out the doodles that go nowhere, and returns none if they all do. Those would be refused,
// which main.tests covers.
pub fn Patch.design(self, doodles: [Doodle]) -> Design? {
  figures = doodles.map(doodle => @draw(doodle)).filter(figure => figure.is_visible())
  if figures.is_empty() { return none }
  Design { text: figures.map(figure => figure.text).join("\n"), figures }
}

fn Figure.is_visible(self) -> Bool { @pen.any(place => ruler.distance(place, @pen[0]) > 60.0) }

fn Patch.draw(self, doodle: Doodle) -> Figure {
  detail = (@scale - 1).isqrt() + 1
  (straight, bent) = (20 * detail, 60 * detail)
  match doodle {
    :line(a, b) => Figure { text: "line {@words([a, b])}", pen: @bezier([a, b], straight) }
    :triangle(a, b, c) => Figure {
      text: "polygon {@words([a, b, c])}",
      pen: [[a, b], [b, c], [c, a]].flat_map(side => @bezier(side, straight)),
    }
    :curve(a, b, c, d) => Figure {
      text: "curve {@words([a, b, c, d])}",
      pen: @bezier([a, b, c, d], bent),
    }
    :circle(dot, size) => {
      (center, radius) = (@point(dot), F64(400 + size * 800 * @scale))
      pen = List.filled_by(bent + 1, step => {
        angle = tau * F64(step) / F64(bent)
        point(center.x + whole(radius * angle.cos()), center.y + whole(radius * angle.sin()))
      })

      Figure { text: "circle {@words([dot])} {radius / 1000.0}", pen }
    }
  }
}

// A Bézier curve of any degree, so two dots give a straight line.
fn Patch.bezier(self, dots: [Dot], steps: Size) -> List<Point> {
  (xs, ys) = (dots.map(dot => F64(@point(dot).x)), dots.map(dot => F64(@point(dot).y)))
  List.filled_by(steps + 1, step => {
    t = F64(step) / F64(steps)
    point(blend(xs, t), blend(ys, t))
  })
}

fn blend(values: [F64], t: F64) -> Int {
  if values.size == 1 { return whole(values[0]) }
  blend(List.filled_by(values.size - 1, at => values[at] + (values[at + 1] - values[at]) * t), t)
}

fn whole(value: F64) -> Int { value.round().to_int() else panic("a coordinate is small") }

type Line = (Point, Point)

fn joined(places: [Point]) -> List<Line> {
  List.filled_by(places.size - 1, at => (places[at], places[at + 1]))
}

// The sampler may cut a bend by 0.05 mm, and the pen by 0.01 mm.
const stray = 62

// Each search spreads out from the line that the last one found, which keeps long outlines quick.
fn are_near(places: [Point], lines: [Line]) -> Bool {
  var last = 0
  for place in places {
    last = find_near(place, lines, last, stray) else return false
  }

  true
}

fn find_near(place: Point, lines: [Line], start: Int, limit: Int) -> Int? {
  for away in 0..max(start, lines.size - start) {
    (ahead, behind) = (start + away, start - away - 1)
    if ahead < lines.size and is_near(place, lines[ahead], limit) { return ahead }
    if behind >= 0 and is_near(place, lines[behind], limit) { return behind }
  }

  none
}

// Most lines are far to one side, which is quicker to see than to measure.
fn is_near(place: Point, line: Line, limit: Int) -> Bool {
  (from, to) = (line.0.x - place.x, line.1.x - place.x)
  if (from > limit and to > limit) or (from < -limit and to < -limit) { return false }
  ruler.distance_to_line(place, line) <= F64(limit)
}

fn ends_and_middle(line: Line) -> List<Point> {
  (from, to) = line
  [from, point((from.x + to.x) / 2, (from.y + to.y) / 2), to]
}

// A row of the stitch list. `run` counts the cuts so far.
pub data Row { action: Text, line: Line, outline: Int?, run: Int }

pub fn read_rows(stitch_list: Str) -> List<Row> {
  var rows = List<Row>(), needle = point(0, 0), run = 0
  for text in stitch_list.lines()[1..] {
    [action, x, y, design_line] = text.split(',').list() else panic("a row has four cells")
    to = point(micrometres(x), micrometres(y))
    if action == "jump" { run += 1 }
    rows.push(Row {
      action,
      line: (needle, to),
      outline: design_line.to_int().map(n => n - 1),
      run,
    })

    needle = to
  }

  rows
}

fn micrometres(cell: Str) -> Int {
  whole((cell.to_float() else panic("that's a number")) * 1000.0)
}

pub fn first_passes(rows: [Row], outline: Int) -> List<Line> {
  rows.filter(row => row.action == "sew" and row.outline == outline).map(row => row.line)
}

pub fn is_every_line_sewn(figures: [Figure], rows: [Row]) -> Bool {
  for outline, figure in figures {
    if not are_near(figure.pen, first_passes(rows, outline)) { return false }
  }

  true
}

pub fn is_bare_fabric_left_bare(figures: [Figure], rows: [Row]) -> Bool {
  drawn = figures.map(figure => joined(figure.pen))
  var stitched = List.filled(figures.size, List<Point>())
  for row in rows {
    (from, to) = row.line
    if row.outline is some(outline) {
      stitched[outline].append(ends_and_middle(row.line))
    } else if row.action == "link" {
      if ruler.distance(from, to) > 300.0 { return false }
      if not [from, to].all(place => drawn.any(lines => are_near([place], lines))) { return false }
    } else if row.action != "start" and row.action != "jump" {
      return false
    }
  }

  for outline, places in stitched {
    if not are_near(places, drawn[outline]) { return false }
  }

  true
}

pub fn are_touching_lines_uncut(figures: [Figure], rows: [Row]) -> Bool {
  drawn = figures.map(figure => joined(figure.pen))
  for first in 0..figures.size {
    for second in 0..=first {
      both = rows.filter(row => row.outline == first or row.outline == second)
      if both.all(row => row.run == both[0].run) { continue }
      if drawn[first].any(a => drawn[second].any(b => ruler.gap(a, b) <= F64(300 - 2 * stray))) {
        return false
      }
    }
  }

  true
}

// Each retrace lies on thread that's already there.
pub fn is_retracing_on_thread(rows: [Row], outline: Int) -> Bool {
  var sewn = List<Line>(), last = 0
  for row in rows {
    if row.outline != outline { continue }
    if row.action == "sew" {
      last = sewn.size
      sewn.push(row.line)
      continue
    }

    // Either stitch may be a micrometre off the line, and a middle is rounded too.
    for place in ends_and_middle(row.line) {
      last = find_near(place, sewn, last, 3) else return false
    }
  }

  true
}

pub fn longest(rows: [Row], action: Str) -> F64 {
  rows.filter(row => row.action == action).map(row => ruler.distance(row.line.0, row.line.1)).max()
    else 0.0
}
