// Points on the fabric. Every coordinate and length is in micrometres, and y runs down the page.
import vectors { Vec2, vec2 }

// Ten metres each way is far beyond any hoop, and keeps a product of two differences inside an Int.
pub const max_coordinate = 10_000_000

pub type Coordinate = Int where -max_coordinate <= it <= max_coordinate
pub data Point { x: Coordinate, y: Coordinate }

pub fn Point.distance_squared(self, other: Point) -> Int {
  (other.x - @x) * (other.x - @x) + (other.y - @y) * (other.y - @y)
}

pub fn Point.distance(self, other: Point) -> F64 { F64(@distance_squared(other)).sqrt() }

pub fn Point.vector(self) -> Vec2<F64> { vec2(F64(@x), F64(@y)) }

pub type Millimetres = Decimal(3)

pub fn millimetres(micrometres: Int) -> Millimetres { Millimetres.units(micrometres) }

expect millimetres(-50).text() == "-0.050"
expect Point { x: 1, y: -2 }.distance(Point { x: 4, y: 2 }) == 5.0
