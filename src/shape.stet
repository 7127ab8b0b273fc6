// Turns one shape of the stitch list into stitches that a machine can sew.
import ./geometry { Point }
import ./machine_rules as rules
import ./place { Place, max_reach }

// A shorter stitch breaks the thread.
const shortest_stitch = 3

const lock_length = 10

// Rounds the points, and leaves out each that's too near the last one kept.
pub fn keep_places(points: [Point]) -> List<Place> {
  claim rules.has_no_short_stitch(result)

  var kept = List<Place>()
  for point in points {
    place = Place.nearest(point)
    if kept.last() is some(last)
        and last.distance_squared(place) < shortest_stitch * shortest_stitch {
      continue
    }

    kept.push(place)
  }

  kept
}

// One split is enough, since a stitch is at most 12 mm before rounding and leaving places out.
pub fn split_long_stitches(places: [Place]) -> List<Place> {
  claim rules.are_among(result, places)
  claim if rules.has_no_short_stitch(places) { rules.has_no_short_stitch(result) }

  var split = List<Place>()
  for at, place in places {
    invariant split.last() == places[..at].last()

    if split.last() is some(last) and last.reach_to(place) > max_reach {
      split.push(last.halfway_to(place))
    }

    split.push(place)
  }

  split
}

// Sews back and forth twice at each end, so that the cut thread can't unravel.
pub fn lock_ends(places: [Place]) -> List<Place> {
  require places.size >= 2
  claim rules.are_among(result, places)
  claim if rules.has_no_short_stitch(places) { rules.has_no_short_stitch(result) }

  (first, last) = (places[0], places[places.size - 1])
  (after_first, before_last) =
    (turn_of_lock(first, places[1]), turn_of_lock(last, places[places.size - 2]))
  [first, after_first, first, after_first] + places + [before_last, last, before_last, last]
}

// Where a lock turns back, on the stitch between an end of the shape and its neighbor.
fn turn_of_lock(end: Place, neighbor: Place) -> Place {
  claim rules.is_between(result, end, neighbor)
  claim if rules.is_long_enough(end, neighbor) { rules.is_long_enough(end, result) }

  length_squared = end.distance_squared(neighbor)
  if length_squared <= lock_length * lock_length { return neighbor }

  // With the length in millionths of a unit, every stitch rounds as it would with the exact root.
  scale = 1_000_000
  length = (length_squared * scale * scale).isqrt()
  spec reach = end.reach_to(neighbor)
  prove length_squared <= 2 * reach * reach
  prove length <= 2 * reach * scale
  end.toward(neighbor, lock_length * scale, length)
}
