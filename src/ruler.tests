// Plain geometry in floating point, for judging the program's answers. It calls none of its code.
import ./geometry { Point }

pub fn distance(a: Point, b: Point) -> F64 { F64(a.x - b.x).hypot(F64(a.y - b.y)) }

pub fn distance_to_line(point: Point, line: (Point, Point)) -> F64 {
  (from, to) = line
  (length, to_start, to_end) = (distance(from, to), distance(point, from), distance(point, to))
  is_beside = (to_start * to_start - to_end * to_end).abs() < length * length
  if is_beside { F64(turn(from, to, point).abs()) / length } else { min(to_start, to_end) }
}

pub fn gap(first: (Point, Point), second: (Point, Point)) -> F64 {
  ((a, b), (c, d)) = (first, second)
  if turn(a, b, c).sign() * turn(a, b, d).sign() < 0
      and turn(c, d, a).sign() * turn(c, d, b).sign() < 0 {
    return 0.0
  }

  min(
    min(distance_to_line(a, second), distance_to_line(b, second)),
    min(distance_to_line(c, first), distance_to_line(d, first)),
  )
}

// Twice the triangle's signed area.
fn turn(a: Point, b: Point, c: Point) -> Int {
  a.x * (b.y - c.y) + b.x * (c.y - a.y) + c.x * (a.y - b.y)
}
