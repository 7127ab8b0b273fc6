import ./sketch { places, points }

test "places are rounded before they're compared" {
  expect keep_places(points([(-50, -51), (250, -149)])) == places([(0, -1), (3, -1)])
  expect keep_places(points([(-50, 0), (249, 0), (-250, 0)])) == places([(0, 0)])
}

test "a place is measured from the last one kept, and not from the one before it" {
  creeping = List.filled_by(9, at => (at * 100, 0))
  expect keep_places(points(creeping)) == places([(0, 0), (3, 0), (6, 0)])
}

test "the distance is measured in a straight line" {
  expect keep_places(points([(0, 0), (200, 200), (100, 300)])) == places([(0, 0), (1, 3)])
}

test "a stitch is split only if it goes over 12.1 mm in x or in y" {
  longest = places([(0, 0), (121, -121), (0, 0)])
  expect split_long_stitches(longest) == longest
  expect split_long_stitches(places([(0, 0), (122, 0), (122, -122)]))
    == places([(0, 0), (61, 0), (122, 0), (122, -61), (122, -122)])
}

test "its middle is the same whichever way it's sewn" {
  expect split_long_stitches(places([(0, 0), (-123, 5), (0, 0)]))
    == places([(0, 0), (-61, 3), (-123, 5), (-61, 3), (0, 0)])
}

test "each end is locked along its own stitch, or all of a short one" {
  expect lock_ends(places([(0, 0), (-30, 40), (-30, 47)]))
    == places([(0, 0), (-6, 8), (0, 0), (-6, 8), (0, 0), (-30, 40), (-30, 47)])
      + places([(-30, 40), (-30, 47), (-30, 40), (-30, 47)])
}

test "a lock turns at the nearest place to 1 mm, on every stitch that a machine can sew" {
  end = Place { x: -7, y: 40 }
  for x in -121..=121 {
    for y in -121..=121 {
      share = 10.0 / max(F64(x).hypot(F64(y)), 10.0)
      turn = turn_of_lock(end, Place { x: end.x + x, y: end.y + y })
      expect F64(turn.x - end.x) == (F64(x) * share + 0.5).floor()
      expect F64(turn.y - end.y) == (F64(y) * share + 0.5).floor()
    }
  }
}
