// Finds where segments cross, meet or nearly meet.
part lemmas/grid

import ./geometry { Point }
import ./segment { Segment }
import ./segment_rules as rules

// Lines touch if the gap between them is no wider than this, which is about a thread's width.
pub const tolerance = 300

// Segments are only compared with those that share a square of this size.
const cell_size = 2000

// A point on the segment that has this index.
pub data Spot { segment: Size, point: Point }

// Where two segments are closest. If they cross or meet, both spots have the same point.
pub data Contact { first: Spot, second: Spot }

pub fn is_touching(a: Point, b: Point) -> Bool { a.distance_squared(b) <= tolerance * tolerance }

// Each spot is on its segment, and they're no more than 0.3 mm apart.
pub spec fn Contact.is_real(self, segments: [Segment]) -> Bool {
  segments.get(@first.segment) is some(first)
    and segments.get(@second.segment) is some(second)
    and rules.is_on(first, @first.point)
    and rules.is_on(second, @second.point)
    and rules.length_squared(@first.point, @second.point) <= 300 * 300
}

pub spec fn misses_none(segments: [Segment], found: [Contact]) -> Bool {
  every second in 0..segments.size {
    every first in 0..second { is_not_missed(segments, found, first, second) }
  }
}

// If these segments touch, and aren't neighbors in one outline, a contact was found for them.
pub spec fn is_not_missed(segments: [Segment], found: [Contact], first: Int, second: Int) -> Bool {
  not needs_contact(segments, first, second) or any contact in found {
    contact.first.segment == first and contact.second.segment == second
  }
}

spec fn needs_contact(segments: [Segment], first: Int, second: Int) -> Bool {
  segments.get(first) is some(a)
    and segments.get(second) is some(b)
    and rules.touch(a, b)
    and (second != first + 1 or a.outline != b.outline)
}

// Returns a contact for each pair of segments that touch, apart from neighbors in one outline.
pub fn find(segments: [Segment]) -> List<Contact> {
  claim every contact in result { contact.is_real(segments) }
  claim misses_none(segments, result)

  reaches = segments.map(segment => Cells.around(segment))
  proof touching_segments_share_a_cell(segments, reaches)

  var grid = Grid(), contacts = List<Contact>()
  for index, reach in reaches {
    invariant is_filled_before(grid, reaches, index, Int.min_value(), Int.min_value())
    invariant is_found_before(contacts, segments, reaches, index, Int.min_value(), Int.min_value())

    for column in reach.left..reach.right + 1 {
      invariant is_filled_before(grid, reaches, index, column, reach.top)
      invariant is_found_before(contacts, segments, reaches, index, column, reach.top)

      for row in reach.top..reach.bottom + 1 {
        invariant is_filled_before(grid, reaches, index, column, row)
        invariant is_found_before(contacts, segments, reaches, index, column, row)

        edit residents = grid.get_or_insert((column, row), [])
        for at, earlier in residents {
          invariant is_found_before(contacts, segments, reaches, index, column, row)
          invariant every done in residents[..at] {
            if is_first_shared(reaches, done, index, column, row) {
              is_not_missed(segments, contacts, done, index)
            }
          }

          // Two segments may share several cells, and are compared in just the first.
          other = reaches[earlier]
          if column != max(reach.left, other.left) or row != max(reach.top, other.top) { continue }
          if between(segments, earlier, index) is some(contact) { contacts.push(contact) }
        }

        residents.push(index)
      }
    }
  }

  contacts
}

fn between(segments: [Segment], first: Size, second: Size) -> Contact? {
  claim if needs_contact(segments, first, second) { result is not none }
  claim if result is some(contact) {
    contact.is_real(segments)
      and contact.first.segment == first
      and contact.second.segment == second
  }

  if second == first + 1 and segments[first].outline == segments[second].outline { return none }

  (on_first, on_second) = segments[first].closest_points(segments[second])
  if not is_touching(on_first, on_second) { return none }
  Contact {
    first: Spot { segment: first, point: on_first },
    second: Spot { segment: second, point: on_second },
  }
}

// The segments that reach each column and row.
type Grid = Map<(Int, Int), List<Size>>

data Cells { left: Int, right: Int, top: Int, bottom: Int }

// The cells that are within half the tolerance, so that segments which touch share at least one.
fn Cells.around(segment: Segment) -> Cells {
  (from, to, margin) = (segment.from, segment.to, tolerance.ceil_div(2))
  Cells {
    left: (min(from.x, to.x) - margin).floor_div(cell_size),
    right: (max(from.x, to.x) + margin).floor_div(cell_size),
    top: (min(from.y, to.y) - margin).floor_div(cell_size),
    bottom: (max(from.y, to.y) + margin).floor_div(cell_size),
  }
}
