// Makes up designs, and judges a stitch list by the spec's rules, as an embroiderer would with the
// drawing and a ruler. It knows nothing of segments, contacts or the graph.
import math { tau }
import ./geometry { Point }
import ./ruler
import ./sketch { point }

// Few places, so that outlines often cross, overlap and meet. `nudge` makes near misses.
type Place = Int where 0 <= it <= 6
type Nudge = Int where 0 <= it <= 400
pub data Dot { column: Place, row: Place, nudge: Nudge }

pub type Doodle =
  | line(Dot, Dot)
  | triangle(Dot, Dot, Dot)
  | circle(Dot, Place)
  | curve(Dot, Dot, Dot, Dot)

fn Dot.point(self) -> Point { point(@column * 2000 + @nudge, @row * 2000 + @nudge / 3) }

fn Dot.text(self) -> Text { "{F64(@point().x) / 1000.0},{F64(@point().y) / 1000.0}" }

fn radius_of(size: Place) -> Int { 400 + size * 800 }

// An outline that goes nowhere is refused, which main.tests covers.
pub fn Doodle.is_visible(self) -> Bool {
  pen = @pen()
  pen.any(place => ruler.distance(place, pen[0]) > 60.0)
}

pub fn Doodle.text(self) -> Text {
  match self {
    :line(a, b) => "line {a.text()} {b.text()}"
    :triangle(a, b, c) => "polygon {a.text()} {b.text()} {c.text()}"
    :circle(center, size) => "circle {center.text()} {F64(radius_of(size)) / 1000.0}"
    :curve(a, b, c, d) => "curve {a.text()} {b.text()} {c.text()} {d.text()}"
  }
}

// Places along the drawn line, close enough that joining them strays under 0.01 mm.
fn Doodle.pen(self) -> List<Point> {
  match self {
    :line(a, b) => bezier([a, b], 20)
    :triangle(a, b, c) => bezier([a, b], 20) + bezier([b, c], 20) + bezier([c, a], 20)
    :curve(a, b, c, d) => bezier([a, b, c, d], 60)
    :circle(center, size) => List.filled_by(61, step => {
      (angle, radius) = (tau * F64(step) / 60.0, F64(radius_of(size)))
      point(
        center.point().x + whole(radius * angle.cos()),
        center.point().y + whole(radius * angle.sin()),
      )
    })
  }
}

// A Bézier curve of any degree, so two dots give a straight line.
fn bezier(dots: [Dot], steps: Size) -> List<Point> {
  List.filled_by(steps + 1, step => {
    t = F64(step) / F64(steps)
    point(
      blend(dots.map(dot => F64(dot.point().x)), t),
      blend(dots.map(dot => F64(dot.point().y)), t),
    )
  })
}

fn blend(values: [F64], t: F64) -> Int {
  if values.size == 1 { return whole(values[0]) }
  blend(List.filled_by(values.size - 1, at => values[at] + (values[at + 1] - values[at]) * t), t)
}

fn whole(value: F64) -> Int { value.round().to_int() else panic("a coordinate is small") }

type Line = (Point, Point)

fn joined(places: [Point]) -> List<Line> {
  List.filled_by(places.size - 1, at => (places[at], places[at + 1]))
}

// The sampler may cut a bend by 0.05 mm, and the pen by 0.01 mm.
const stray = 62.0

fn is_near(place: Point, lines: [Line]) -> Bool {
  lines.any(line => ruler.distance_to_line(place, line) <= stray)
}

// A row of the stitch list. `run` counts the cuts so far.
pub data Row { action: Text, line: Line, outline: Int?, run: Int }

pub fn read_rows(stitch_list: Str) -> List<Row> {
  var rows = List<Row>(), needle = point(0, 0), run = 0
  for text in stitch_list.lines()[1..] {
    [action, x, y, design_line] = text.split(',').list() else panic("a row has four cells")
    to = point(micrometres(x), micrometres(y))
    if action == "jump" { run += 1 }
    rows.push(Row {
      action,
      line: (needle, to),
      outline: design_line.to_int().map(n => n - 1),
      run,
    })

    needle = to
  }

  rows
}

fn micrometres(cell: Str) -> Int {
  whole((cell.to_float() else panic("that's a number")) * 1000.0)
}

pub fn first_passes(rows: [Row], outline: Int) -> List<Line> {
  rows.filter(row => row.action == "sew" and row.outline == outline).map(row => row.line)
}

pub fn is_every_line_sewn(doodles: [Doodle], rows: [Row]) -> Bool {
  for outline, doodle in doodles {
    sewn = first_passes(rows, outline)
    if not doodle.pen().all(place => is_near(place, sewn)) { return false }
  }

  true
}

pub fn is_bare_fabric_left_bare(doodles: [Doodle], rows: [Row]) -> Bool {
  drawn = doodles.map(doodle => joined(doodle.pen()))
  rows.all(row => {
    (from, to) = row.line
    middle = point((from.x + to.x) / 2, (from.y + to.y) / 2)
    if row.outline is some(outline) {
      [from, middle, to].all(place => is_near(place, drawn[outline]))
    } else if row.action == "link" {
      ruler.distance(from, to) <= 300.0
        and [from, to].all(place => drawn.any(lines => is_near(place, lines)))
    } else {
      row.action == "start" or row.action == "jump"
    }
  })
}

pub fn are_touching_lines_uncut(doodles: [Doodle], rows: [Row]) -> Bool {
  drawn = doodles.map(doodle => joined(doodle.pen()))
  for first in 0..doodles.size {
    for second in 0..=first {
      both = rows.filter(row => row.outline == first or row.outline == second)
      if both.all(row => row.run == both[0].run) { continue }
      if drawn[first].any(a => drawn[second].any(b => ruler.gap(a, b) <= 300.0 - 2.0 * stray)) {
        return false
      }
    }
  }

  true
}
