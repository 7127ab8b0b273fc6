// The lines that an embroiderer draws.
import math { tau }
import vectors { Vec2, vec2 }
import ./geometry { Point, max_coordinate }

pub type Outline = lines(Corners) | circle(Circle) | curves(CurvePoints)

pub type Corners = List<Point> where it.size >= 2

// A starting point, and then two control points and an end for each cubic Bézier curve.
pub type CurvePoints = List<Point> where it.size >= 4 and it.size % 3 == 1

pub type Radius = Int where 1 <= it <= max_coordinate
pub data Circle { center: Point, radius: Radius } where fits(center, radius)

pub fn fits(center: Point, radius: Radius) -> Bool {
  max(center.x.abs(), center.y.abs()) + radius <= max_coordinate
}

// How many straight lines, curves or circles the outline is made of.
pub fn Outline.part_count(self) -> Size {
  match self {
    :lines(corners) => corners.size - 1
    :circle(_) => 1
    :curves(points) => points.size / 3
  }
}

// The point where the pen is after this many parts. A circle starts and ends on its right.
pub fn Outline.corner(self, parts: Size) -> Point {
  require parts <= @part_count()

  match self {
    :lines(corners) => corners[parts]
    :circle(circle) => Point { x: circle.center.x + circle.radius, y: circle.center.y }
    :curves(points) => points[3 * parts]
  }
}

// Where the pen is in one of those parts, which it draws as `t` goes from 0 to 1. The sampler is
// checked against this, so it shares no code with it.
pub fn Outline.at(self, part: Size, t: F64) -> Vec2<F64> {
  require part < @part_count()

  rest = 1.0 - t
  match self {
    :lines(corners) => corners[part].vector().scale(rest) + corners[part + 1].vector().scale(t)
    :circle(circle) => {
      direction = vec2((t * tau).cos(), (t * tau).sin())
      circle.center.vector() + direction.scale(F64(circle.radius))
    }
    :curves(points) => points[3 * part].vector().scale(rest * rest * rest)
      + points[3 * part + 1].vector().scale(3.0 * rest * rest * t)
      + points[3 * part + 2].vector().scale(3.0 * rest * t * t)
      + points[3 * part + 3].vector().scale(t * t * t)
  }
}

// The most that the pen accelerates in one of those parts, with `t` as the time.
pub fn Outline.max_acceleration(self, part: Size) -> F64 {
  require part < @part_count()

  match self {
    :lines(_) => 0.0
    :circle(circle) => F64(circle.radius) * tau * tau
    :curves(points) => {
      // A cubic's acceleration changes steadily, so it's greatest at one end.
      (a, b) = (points[3 * part].vector(), points[3 * part + 1].vector())
      (c, d) = (points[3 * part + 2].vector(), points[3 * part + 3].vector())
      6.0 * max((a - b.scale(2.0) + c).length(), (b - c.scale(2.0) + d).length())
    }
  }
}
