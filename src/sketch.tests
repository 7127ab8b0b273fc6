// Short ways to write a drawing in a test. Coordinates are in micrometres.
import ./geometry { Point }
import ./moves { Kind, Move }
import ./outline { Circle, Outline }
import ./place { Place }
import ./segment { Segment }
import ./strokes { Purpose, Stroke }

pub fn point(x: Int, y: Int) -> Point { Point { x, y } }
pub fn points(pairs: [(Int, Int)]) -> List<Point> { pairs.map(((x, y)) => point(x, y)) }
pub fn lines(corners: [(Int, Int)]) -> Outline { :lines(points(corners)) }
pub fn curves(pairs: [(Int, Int)]) -> Outline { :curves(points(pairs)) }

pub fn circle(x: Int, y: Int, radius: Int) -> Outline {
  :circle(Circle { center: point(x, y), radius })
}

pub fn stitch(from: (Int, Int), to: (Int, Int), outline: Size = 0) -> Segment {
  Segment { from: point(from.0, from.1), to: point(to.0, to.1), outline }
}

pub fn move(from: (Int, Int), to: (Int, Int), kind: Kind) -> Move {
  Move { from: point(from.0, from.1), to: point(to.0, to.1), kind }
}

// Sews each list of points as an outline of its own, and jumps from one to the next.
pub fn route_through(shapes: [List<(Int, Int)>]) -> List<Stroke> {
  var route = List<Stroke>(), needle: Point? = none
  for outline, pairs in shapes {
    for at, to in points(pairs) {
      purpose: Purpose = if at == 0 { :jump } else { :sew(outline) }
      if needle is some(from) { route.push(Stroke { from, to, purpose }) }
      needle = to
    }
  }

  route
}

// These are on the machine's grid, so they're in tenths of a millimetre.
pub fn places(pairs: [(Int, Int)]) -> List<Place> { pairs.map(((x, y)) => Place { x, y }) }
