// Short ways to write a drawing in a test. Coordinates are in micrometres.
import ./contacts
import ./geometry { Point }
import ./moves { Kind, Move }
import ./outline { Circle, Outline }
import ./place { Place }
import ./segment { Segment }
import ./stitch_graph { StitchGraph }
import ./strokes { Purpose, Stroke }

pub fn point(x: Int, y: Int) -> Point { Point { x, y } }
pub fn points(pairs: [(Int, Int)]) -> List<Point> { pairs.map(((x, y)) => point(x, y)) }
pub fn lines(corners: [(Int, Int)]) -> Outline { :lines(points(corners)) }
pub fn curves(pairs: [(Int, Int)]) -> Outline { :curves(points(pairs)) }

pub fn circle(x: Int, y: Int, radius: Int) -> Outline {
  :circle(Circle { center: point(x, y), radius })
}

pub fn stitch(from: (Int, Int), to: (Int, Int), outline: Size = 0) -> Segment {
  Segment { from: point(from.0, from.1), to: point(to.0, to.1), outline }
}

pub fn graph_of(segments: [Segment]) -> StitchGraph {
  StitchGraph(segments, contacts.find(segments))
}

pub fn move(from: (Int, Int), to: (Int, Int), kind: Kind) -> Move {
  Move { from: point(from.0, from.1), to: point(to.0, to.1), kind }
}

// Strokes from `start` through each of the stops in turn.
pub fn through(stops: [(Int, Int, Purpose)], start: (Int, Int) = (0, 0)) -> List<Stroke> {
  var route = List<Stroke>(), from = point(start.0, start.1)
  for (x, y, purpose) in stops {
    route.push(Stroke { from, to: point(x, y), purpose })
    from = point(x, y)
  }

  route
}

// Sews each list of points as an outline of its own, and jumps from one to the next.
pub fn route_through(shapes: [List<(Int, Int)>]) -> List<Stroke> {
  var stops = List<(Int, Int, Purpose)>()
  for outline, pairs in shapes {
    for at, (x, y) in pairs {
      stops.push((x, y, if at == 0 { :jump } else { :sew(outline) }))
    }
  }

  through(stops[1..], start: shapes[0][0])
}

// These are on the machine's grid, so they're in tenths of a millimetre.
pub fn places(pairs: [(Int, Int)]) -> List<Place> { pairs.map(((x, y)) => Place { x, y }) }
