import ./sketch { through }

// The path data of each panel's layer that has this color, followed by the legend's.
fn drawn_in(color: Str, picture: Str) -> List<Text> {
  picture.lines()
    .filter(line => line.contains("stroke=\"{color}\""))
    .map(line => "{(line.cut_text(" d=\"").1 else "").cut('"').0}")
}

test "each route is drawn to fit its panel, with jumps and retracing in their own colors" {
  picture = svg(
    through([(3000, 0, :sew(0)), (0, 0, :jump), (0, 2000, :sew(1))], start: (-1000, 0)),
    through([(3000, 0, :sew(0)), (0, 0, :retrace(0)), (0, 2000, :sew(1))], start: (-1000, 0)),
  )

  expect picture.contains("Old route: 1 cut<") and picture.contains("New route: 0 cuts<")
  expect drawn_in(Layer.sewing.color, picture)[0] == "M0.0 0.0L480.0 0.0M120.0 0.0L120.0 240.0"
  expect drawn_in(Layer.jumps.color, picture)[..2] == ["M480.0 0.0L120.0 0.0", ""]
  expect drawn_in(Layer.retracing.color, picture)[..2] == ["", "M480.0 0.0L120.0 0.0"]
}

test "a design with no width is centered" {
  route = through([(5, 6, :sew(0))], start: (5, 5))
  expect drawn_in(Layer.sewing.color, svg(route, route))[0] == "M240.0 0.0L240.0 480.0"
}
