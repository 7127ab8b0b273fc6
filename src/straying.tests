import random
import ./ruler
import ./sketch { point, points }

fn is_near(path: [(Int, Int)], other: [(Int, Int)]) -> Bool {
  stays_near(points(path), points(other))
}

test "exactly 0.5 mm passes, beside a stitch or past its end, and a micrometre more doesn't" {
  extra = each(0, 1)
  expect is_near([(0, 500), (9000, 500 + extra)], [(0, 0), (9000, 0)]) == (extra == 0)
  expect is_near([(-400 - extra, 300), (2600, 4300)], [(0, 0), (3000, 4000)]) == (extra == 0)
  expect is_near([(0, 0), (-2000 - extra, 0)], [(0, 0), (-1500, 0)]) == (extra == 0)
}

test "a stitch can stray in its middle, though both of its ends are on the other path" {
  width = each(1000, 1001)
  arch = [(0, 0), (0, 3000), (width, 3000), (width, 0)]
  expect is_near([(0, 0), (width, 0)], arch) == (width == 1000)
}

test "a gap is measured to the nearest point of the stitch" {
  (a, b) = (point(0, 0), point(3000, 4000))
  expect gap_squared(point(1100, 2300), a, b) == 500 * 500
  expect gap_squared(point(-30, -40), a, b) == 50 * 50
  expect gap_squared(point(3000, 4070), a, b) == 70 * 70
  expect gap_squared(point(30, 40), a, a) == 50 * 50
  expect gap_squared(point(1, 0), a, b) == 1
}

// How far the path gets from the other, to within 1% of its longest stitch.
fn measure(path: [Point], other: [Point]) -> F64 {
  var farthest = 0.0
  for at in 1..path.size {
    (from, to) = (path[at - 1], path[at])
    for step in 0..=100 {
      spot = point(from.x + (to.x - from.x) * step / 100, from.y + (to.y - from.y) * step / 100)
      var nearest = F64.infinity()
      for end in 1..other.size {
        nearest = min(nearest, ruler.distance_to_line(spot, (other[end - 1], other[end])))
      }

      farthest = max(farthest, nearest)
    }
  }

  farthest
}

test "straying is measured as a ruler would, on scribbles across the grid's lines" {
  var rng = random.new(1), near_count = 0, far_count = 0
  for _ in 0..1000 {
    spots = List.filled_by(9, _ => point(100 * rng.below(24) - 1200, 100 * rng.below(24) + 800))
    (path, other) = (spots[..3], spots[3..])
    if stays_near(path, other) {
      expect measure(path, other) <= 502.0
      near_count += 1
    } else {
      expect measure(path, other) > 480.0
      far_count += 1
    }
  }

  expect near_count > 200 and far_count > 200
}
