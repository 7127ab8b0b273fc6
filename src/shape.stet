// Turns one shape of the stitch list into stitches that a machine can sew.
import ./geometry { Point }
import ./place { Place }

// A shorter stitch breaks the thread.
const shortest_stitch = 3

// Rounds the points, and leaves out each that's too near the last one kept.
pub fn keep_places(points: [Point]) -> List<Place> {
  var kept = List<Place>()
  for point in points {
    place = Place.nearest(point)
    if kept.last() is some(last)
        and last.distance_squared(place) < shortest_stitch * shortest_stitch {
      continue
    }

    kept.push(place)
  }

  kept
}
