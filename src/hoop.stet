// The machine's hoop, and the box round a design that has to fit in it.
import ./place { Place }

pub type Side = Int where 10 <= it <= 1000

// In whole millimetres, and written as in 130x180.
pub data HoopSize { width: Side, height: Side }

pub HoopSize is Shown {
  fn text(self) -> Text { "{@width}x{@height}" }
}

pub HoopSize is FromText {
  misfit = "has to be a width and a height from 10 to 1000 mm, such as 130x180"

  fn read(text: Str) -> HoopSize? {
    (width, height) = text.cut('x')
    HoopSize { width: try parse_side(width), height: try parse_side(try height) }
  }
}

fn parse_side(digits: Str) -> Side? { Side.of(try digits.parse_digits(10)) }

pub fn HoopSize.fits(self, bounds: Bounds) -> Bool {
  bounds.width() <= 10 * @width and bounds.height() <= 10 * @height
}

// A box, by its corners with the least and the greatest coordinates.
pub data Bounds { low: Place, high: Place }

pub fn Bounds.around(shapes: [List<Place>]) -> Bounds {
  claim every places in shapes {
    every place in places {
      result.low.x <= place.x <= result.high.x and result.low.y <= place.y <= result.high.y
    }
  }

  var (low, high) = (shapes[0][0], shapes[0][0])
  for places in shapes {
    for place in places {
      low = Place { x: min(low.x, place.x), y: min(low.y, place.y) }
      high = Place { x: max(high.x, place.x), y: max(high.y, place.y) }
    }
  }

  Bounds { low, high }
}

fn Bounds.width(self) -> Int { @high.x - @low.x }
fn Bounds.height(self) -> Int { @high.y - @low.y }

pub fn Bounds.centre(self) -> Place { @low.halfway_to(@high) }

pub fn Bounds.size_text(self) -> Text {
  "{place.tenths_text(@width())} x {place.tenths_text(@height())} mm"
}
