import ./sketch { graph_of, points, stitch }

test "a segment is split in order where others cross it or end on it" {
  joined = graph_of([
    stitch((0, 0), (2000, 0)),
    stitch((1500, -500), (1500, 500), outline: 1),
    stitch((500, 0), (500, 500), outline: 2),
  ])

  expect joined.points
    == points([(0, 0), (500, 0), (1500, 0), (2000, 0), (1500, -500), (1500, 500), (500, 500)])
  expect joined.edges.map(edge => (edge.from, edge.to))
    == [(0, 1), (1, 2), (2, 3), (4, 2), (2, 5), (1, 6)]
  expect joined.shapes.size == 1
}

test "only the narrower of two links between the same lines is needed" {
  joined = graph_of([
    stitch((0, 0), (2000, 0)),
    stitch((500, 200), (1000, 900), outline: 1),
    stitch((1000, 900), (1500, 100), outline: 1),
  ])

  links = joined.edges.filter(edge => edge.kind is :link(_, _))
  expect links.map(link => (joined.points[link.to].y, link.is_needed))
    == [(100, true), (200, false)]
  expect joined.shapes.size == 1
}

expect graph_of([stitch((0, 0), (900, 0)), stitch((0, 301), (900, 301), outline: 1)]).shapes
  == [[0, 1], [2, 3]]

expect graph_of([]).shapes.is_empty()
