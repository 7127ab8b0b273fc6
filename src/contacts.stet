// Finds where segments cross, meet or nearly meet.
import ./geometry { Point }
import ./segment { Segment }

// Lines touch if the gap between them is no wider than this, which is about a thread's width.
pub const tolerance = 300

// Segments are only compared with those that share a square of this size.
const cell_size = 2000

// A point on the segment that has this index.
pub data Spot { segment: Size, point: Point }

// Where two segments are closest. If they cross or meet, both spots have the same point.
pub data Contact { first: Spot, second: Spot }

pub fn is_touching(a: Point, b: Point) -> Bool { a.distance_squared(b) <= tolerance * tolerance }

// Returns a contact for each pair of segments that touch, apart from neighbors in one outline.
pub fn find(segments: [Segment]) -> List<Contact> {
  reaches = segments.map(segment => Cells.around(segment))
  var grid = Map<(Int, Int), List<Size>>(), contacts = List<Contact>()
  for index, reach in reaches {
    for column in reach.left..=reach.right {
      for row in reach.top..=reach.bottom {
        edit residents = grid.get_or_insert((column, row), [])
        for earlier in residents {
          // Two segments may share several cells, and are compared in just the first.
          other = reaches[earlier]
          if column != max(reach.left, other.left) or row != max(reach.top, other.top) { continue }
          if between(segments, earlier, index) is some(contact) { contacts.push(contact) }
        }

        residents.push(index)
      }
    }
  }

  contacts
}

fn between(segments: [Segment], first: Size, second: Size) -> Contact? {
  if second == first + 1 and segments[first].outline == segments[second].outline { return none }

  (on_first, on_second) = segments[first].closest_points(segments[second])
  if not is_touching(on_first, on_second) { return none }
  Contact {
    first: Spot { segment: first, point: on_first },
    second: Spot { segment: second, point: on_second },
  }
}

data Cells { left: Int, right: Int, top: Int, bottom: Int }

// The cells that are within half the tolerance, so that segments which touch share at least one.
fn Cells.around(segment: Segment) -> Cells {
  (from, to, margin) = (segment.from, segment.to, tolerance.ceil_div(2))
  Cells {
    left: (min(from.x, to.x) - margin).floor_div(cell_size),
    right: (max(from.x, to.x) + margin).floor_div(cell_size),
    top: (min(from.y, to.y) - margin).floor_div(cell_size),
    bottom: (max(from.y, to.y) + margin).floor_div(cell_size),
  }
}
