// The machine's grid, whose unit is 0.1 mm. As in the design, y runs down the page.
import ./geometry { Point }
import ./machine_rules as rules

pub type Tenths = Int where -100_000 <= it <= 100_000
pub data Place { x: Tenths, y: Tenths }

// A length on this grid, in millimetres to one decimal.
pub fn tenths_text(tenths: Int) -> Text { OneDecimal.units(tenths).text() }

type OneDecimal = Decimal(1)

// The furthest that a stitch or a jump can go in x or in y.
pub const max_reach = 121

pub fn Place.nearest(point: Point) -> Place {
  Place { x: rounded(point.x, 100), y: rounded(point.y, 100) }
}

pub fn Place.point(self) -> Point { Point { x: 100 * @x, y: 100 * @y } }

pub fn Place.distance_squared(self, other: Place) -> Int {
  (other.x - @x) * (other.x - @x) + (other.y - @y) * (other.y - @y)
}

// The larger of the distances in x and in y.
pub fn Place.reach_to(self, other: Place) -> Int { max((other.x - @x).abs(), (other.y - @y).abs()) }

// The place that's `part / whole` of the way to the other, rounded.
pub fn Place.toward(self, other: Place, part: Int, whole: Int) -> Place {
  require 0 < whole, 0 <= part <= whole
  claim rules.is_between(result, self, other)
  claim if part == whole { result == other }
  claim if @reach_to(other) * part >= 3 * whole { @reach_to(result) >= 3 }

  Place {
    x: @x + rounded((other.x - @x) * part, whole),
    y: @y + rounded((other.y - @y) * part, whole),
  }
}

pub fn Place.halfway_to(self, other: Place) -> Place {
  claim result.x == (@x + other.x + 1).floor_div(2) and result.y == (@y + other.y + 1).floor_div(2)
  claim if @reach_to(other) > max_reach {
    rules.are_apart(self, result, rules.least_stitch)
      and rules.are_apart(result, other, rules.least_stitch)
  }

  @toward(other, 1, 2)
}

// A half goes toward the larger number and not away from 0, so a design is sewn the same wherever
// it's drawn.
fn rounded(amount: Int, whole: Int) -> Int {
  require 0 < whole
  claim -whole < 2 * (result * whole - amount) <= whole

  (2 * amount + whole).floor_div(2 * whole)
}

test rounded {
  49, 100   => 0
  50, 100   => 1
  -50, 100  => 0
  -51, 100  => -1
  -150, 100 => -1
}
