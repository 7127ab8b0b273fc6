test "the pen never accelerates more than its limit, and comes near it" (
  points: [Point; 7],
  radius: Radius,
) {
  center = Point { x: 0, y: 0 }
  outline: Outline = each(:lines(points), :curves(points), :circle(Circle { center, radius }))
  for part in 0..outline.part_count() {
    pen = List.filled_by(101, step => outline.at(part, F64(step) / 100.0))
    measured = List.filled_by(99, at => (pen[at] - pen[at + 1].scale(2.0) + pen[at + 2]).length())
    most = 10_000.0 * (measured.max() else panic("there are 99"))
    expect most - 0.01 <= outline.max_acceleration(part) <= 1.03 * most + 0.01
  }
}
