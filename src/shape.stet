// Turns one shape of the stitch list into stitches that a machine can sew.
import ./geometry { Point }
import ./machine_rules as rules { lock_stitches }
import ./place { Place, max_reach }
import ./straying

// Any thread breaks on a stitch that's under this, so it's the lowest setting, and the default.
pub const least_stitch = 3

// The setting of --shortest-stitch, in tenths of a millimetre. Places that are nearer than this are
// *crowded*, and a stitch between them is *short*.
pub type ShortestStitch = Int where least_stitch <= it <= 20

const lock_length = 10

// Rounding a stitch's middle and a lock's turn moves the thread by less than this many micrometres.
const room_for_rounding = 100

// How far a stitch may pass from a point that it skips, if it's still to be rounded like that.
const least_leeway = straying.limit - room_for_rounding

// Leaves out the crowded places, unless the machine would then stray from the stitch list.
pub fn keep_places(points: [Point], shortest: ShortestStitch) -> List<Place> {
  claim rules.are_spaced(result, rules.least_stitch)
  claim rules.are_spaced(result, shortest)
    or (shortest > rules.least_stitch and is_sewn_closely returned false)

  spaced = leave_out_crowded(points, shortest)

  // A single place is refused, and the least setting can't stray, even with every rounding.
  if spaced.size < 2 or shortest == least_stitch or is_sewn_closely(spaced, points) {
    spaced
  } else {
    follow_closely(points, shortest)
  }
}

// Rounds the points, and leaves out each that's too near the last one kept.
fn leave_out_crowded(points: [Point], shortest: ShortestStitch) -> List<Place> {
  claim rules.are_spaced(result, rules.least_stitch) and rules.are_spaced(result, shortest)

  var kept = List<Place>()
  for point in points {
    place = Place.nearest(point)
    if kept.last() is some(last) and is_crowded(last, place, shortest) { continue }

    kept.push(place)
  }

  kept
}

fn is_crowded(last: Place, place: Place, shortest: ShortestStitch) -> Bool {
  last.distance_squared(place) < shortest * shortest
}

pub fn count_short_stitches(places: [Place], shortest: ShortestStitch) -> Size {
  claim if result == 0 { rules.are_spaced(places, shortest) }

  var count = 0
  for at in 1..places.size {
    if is_crowded(places[at - 1], places[at], shortest) { count += 1 }
  }

  count
}

fn is_sewn_closely(kept: [Place], points: [Point]) -> Bool {
  sewn = lock_ends(split_long_stitches(kept)).map(place => place.point())
  straying.stays_near(points, sewn) and straying.stays_near(sewn, points)
}

// Leaves out a crowded place only if the stitch that skips it passes close by.
fn follow_closely(points: [Point], shortest: ShortestStitch) -> List<Place> {
  claim rules.are_spaced(result, rules.least_stitch)

  var kept: List<Place> = [Place.nearest(points[0])], at = 0
  loop {
    invariant at < points.size and kept.last() == Place.nearest(points[at])

    at = next_to_keep(points, at, shortest) else return kept
    kept.push(Place.nearest(points[at]))
  }
}

// Where the stitch from the point at `start` ends, or none if the shape can end there.
fn next_to_keep(points: [Point], start: Size, shortest: ShortestStitch) -> Size? {
  claim if result is some(next) {
    next < points.size
      and rules.are_apart(
        Place.nearest(points[start]),
        Place.nearest(points[next]),
        rules.least_stitch,
      )
  }

  (from, later) = (Place.nearest(points[start]), points[start + 1..])
  var end = try (later.find_where(point => not is_crowded(from, Place.nearest(point), shortest))
    else farthest_stray(later, from, from, straying.limit))

  loop {
    invariant 0 <= end < later.size
      and rules.are_apart(from, Place.nearest(later[end]), rules.least_stitch)

    to = Place.nearest(later[end])
    leeway = if is_rounded_again(points, start, to) { least_leeway } else { straying.limit }
    end = farthest_stray(later[..end], from, to, leeway) else return start + 1 + end
  }
}

// Whether the stitch from the point at `start` to `to` may later get a place partway along it.
// That place is rounded to the machine's grid, which pulls the thread off the stitch's line.
fn is_rounded_again(points: [Point], start: Size, to: Place) -> Bool {
  // The opening lock turns on the first stitch.
  is_first = start == 0

  // The closing lock turns on the last. Which that is isn't known yet, but a shape can only stop
  // within the limit of its last point.
  may_be_last = to.point().distance(points[points.size - 1]) <= F64(straying.limit)

  // A stitch that's too long for the machine is split at its middle.
  is_split = Place.nearest(points[start]).reach_to(to) > max_reach

  is_first or may_be_last or is_split
}

// The skipped point that's farthest from the stitch, if it's more than `leeway` micrometres away.
fn farthest_stray(skipped: [Point], from: Place, to: Place, leeway: Int) -> Size? {
  claim if leeway >= least_leeway and result is some(stray) {
    stray < skipped.size
      and rules.are_apart(from, Place.nearest(skipped[stray]), rules.least_stitch)
  }

  at = try skipped.find_max_by(point => straying.gap_squared(point, from.point(), to.point()))
  proof rounding_leaves_room(from, skipped[at])
  if straying.gap_squared(skipped[at], from.point(), to.point()) > leeway * leeway {
    at
  } else {
    none
  }
}

// A point that's kept for straying is over the least leeway from the stitch's start. That's still
// 0.3 mm once the point is rounded, so its stitch never breaks the thread.
proof fn rounding_leaves_room(from: Place, point: Point) {
  claim if from.point().distance_squared(point) > least_leeway * least_leeway {
    rules.are_apart(from, Place.nearest(point), rules.least_stitch)
  }

  to = Place.nearest(point)
  (x, y) = (to.x - from.x, to.y - from.y)
  (right, down) = (point.x - 100 * from.x, point.y - 100 * from.y)
  prove 100 * x - 50 <= right <= 100 * x + 50 and 100 * y - 50 <= down <= 100 * y + 50
  prove if x * x + y * y < 9 { -2 <= x <= 2 and -2 <= y <= 2 }
}

// One split is enough, since a stitch is at most 12 mm before rounding and leaving places out.
pub fn split_long_stitches(places: [Place]) -> List<Place> {
  claim rules.are_among(result, places)
  claim if rules.are_spaced(places, rules.least_stitch) {
    rules.are_spaced(result, rules.least_stitch)
  }

  var split = List<Place>()
  for at, place in places {
    invariant split.last() == places[..at].last()

    if split.last() is some(last) and last.reach_to(place) > max_reach {
      split.push(last.halfway_to(place))
    }

    split.push(place)
  }

  split
}

// Sews back and forth twice at each end, so that the cut thread can't unravel.
pub fn lock_ends(places: [Place]) -> List<Place> {
  require places.size >= 2
  claim result.size == places.size + 2 * lock_stitches
    and result[lock_stitches..result.size - lock_stitches] == places
  claim rules.are_among(result, places)
  claim if rules.are_spaced(places, rules.least_stitch) {
    rules.are_spaced(result, rules.least_stitch)
  }

  (first, last) = (places[0], places[places.size - 1])
  (after_first, before_last) =
    (turn_of_lock(first, places[1]), turn_of_lock(last, places[places.size - 2]))
  [first, after_first, first, after_first] + places + [before_last, last, before_last, last]
}

// Where a lock turns back, on the stitch between an end of the shape and its neighbor.
fn turn_of_lock(end: Place, neighbor: Place) -> Place {
  claim rules.is_between(result, end, neighbor)
  claim if rules.are_apart(end, neighbor, rules.least_stitch) {
    rules.are_apart(end, result, rules.least_stitch)
  }

  length_squared = end.distance_squared(neighbor)
  if length_squared <= lock_length * lock_length { return neighbor }

  // With the length in millionths of a unit, every stitch rounds as it would with the exact root.
  scale = 1_000_000
  length = (length_squared * scale * scale).isqrt()
  spec reach = end.reach_to(neighbor)
  prove length_squared <= 2 * reach * reach
  prove length <= 2 * reach * scale
  end.toward(neighbor, lock_length * scale, length)
}
