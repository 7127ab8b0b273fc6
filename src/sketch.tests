// Short ways to write a drawing in a test. Coordinates are in micrometres.
import ./geometry { Point }
import ./moves { Kind, Move }
import ./outline { Circle, Outline }
import ./place { Place }
import ./segment { Segment }

pub fn point(x: Int, y: Int) -> Point { Point { x, y } }
pub fn points(pairs: [(Int, Int)]) -> List<Point> { pairs.map(((x, y)) => point(x, y)) }
pub fn lines(corners: [(Int, Int)]) -> Outline { :lines(points(corners)) }
pub fn curves(pairs: [(Int, Int)]) -> Outline { :curves(points(pairs)) }

pub fn circle(x: Int, y: Int, radius: Int) -> Outline {
  :circle(Circle { center: point(x, y), radius })
}

pub fn stitch(from: (Int, Int), to: (Int, Int), outline: Size = 0) -> Segment {
  Segment { from: point(from.0, from.1), to: point(to.0, to.1), outline }
}

pub fn move(from: (Int, Int), to: (Int, Int), kind: Kind) -> Move {
  Move { from: point(from.0, from.1), to: point(to.0, to.1), kind }
}

// These are on the machine's grid, so they're in tenths of a millimetre.
pub fn places(pairs: [(Int, Int)]) -> List<Place> { pairs.map(((x, y)) => Place { x, y }) }
