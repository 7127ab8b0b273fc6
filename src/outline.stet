// The lines that an embroiderer draws.
import ./geometry { Point, max_coordinate }

pub type Outline = lines(Corners) | circle(Circle) | curves(CurvePoints)

pub type Corners = List<Point> where it.size >= 2

// A starting point, and then two control points and an end for each cubic Bézier curve.
pub type CurvePoints = List<Point> where it.size >= 4 and it.size % 3 == 1

pub type Radius = Int where 1 <= it <= max_coordinate
pub data Circle { center: Point, radius: Radius } where fits(center, radius)

pub fn fits(center: Point, radius: Radius) -> Bool {
  max(center.x.abs(), center.y.abs()) + radius <= max_coordinate
}
