import ./sketch { places, points }

test "places are rounded before they're compared" {
  expect keep_places(points([(-50, -51), (250, -149)])) == places([(0, -1), (3, -1)])
  expect keep_places(points([(-50, 0), (249, 0), (-250, 0)])) == places([(0, 0)])
}

test "a place is measured from the last one kept, and not from the one before it" {
  creeping = List.filled_by(9, at => (at * 100, 0))
  expect keep_places(points(creeping)) == places([(0, 0), (3, 0), (6, 0)])
}

test "the distance is measured in a straight line" {
  expect keep_places(points([(0, 0), (200, 200), (100, 300)])) == places([(0, 0), (1, 3)])
}
