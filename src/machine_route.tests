import ./sketch { places, route_through }

const small_hoop = HoopSize { width: 10, height: 10 }
const large_hoop = HoopSize { width: 1000, height: 1000 }

// At the lowest setting, which is 0.3 mm.
fn plan(route: [Stroke], size: HoopSize, max_steps: Size) -> MachineRoute {
  MachineRoute.plan(route, size, max_steps, 3)
}

fn jumps_to(pairs: [(Int, Int)]) -> List<Step> {
  places(pairs).map(to => Step { to, is_jump: true })
}

fn stitches_to(pairs: [(Int, Int)]) -> List<Step> {
  places(pairs).map(to => Step { to, is_jump: false })
}

test "the needle jumps from the centre, sinks, and sews the shape between its locks" {
  planned = plan(route_through([[(0, 0), (200, 0), (12_200, 0)]]), large_hoop, 99)
  expect planned.steps
    == jumps_to([(41, 0), (20, 0), (0, 0)])
      + stitches_to([(0, 0), (10, 0), (0, 0), (10, 0), (0, 0), (61, 0), (122, 0)])
      + stitches_to([(112, 0), (122, 0), (112, 0), (122, 0)])
  expect planned.summary() == "Machine file: 12.2 x 0.0 mm, stitches 11, left out 1\n"
}

test "a shape is reached by the fewest jumps that can, but at least three" {
  (x, y, count) =
    each((0, 0, 3), (4, 0, 3), (363, -363, 3), (-364, 1, 4), (0, 364, 4), (9, 9923, 83))
  var steps = List<Step>()
  add_shape(edit steps, Place { x: 0, y: 0 }, places([(x, y)]))
  expect steps.size == count + 1 and steps[..count].all(step => step.is_jump)
  expect steps[count - 1..] == jumps_to([(x, y)]) + stitches_to([(x, y)])
}

test "a place that's left out doesn't count toward the box" {
  planned = plan(route_through([[(0, 0), (10_000, 0), (10_200, 0)]]), small_hoop, 99)
  expect planned.summary() == "Machine file: 10.0 x 0.0 mm, stitches 10, left out 1\n"
}

test "a shape that keeps one place is refused first, then the size, and then the count" {
  (dash, far_dash) = ([(0, 0), (900, 0)], [(10_100, 0), (9000, 0)])
  dot = [(5000, 0), (5200, 200)]
  expect plan(route_through([dash, far_dash, dot, dot]), small_hoop, 0) fails :too_small(2)
  expect plan(route_through([dash, far_dash]), small_hoop, 0) fails :too_large(_)
  expect plan(route_through([dash, far_dash]), large_hoop, 25) fails :too_many_steps
  expect plan(route_through([dash, far_dash]), large_hoop, 26).steps.size == 26
}

test "the refusal names the shape's first outline, even if that isn't sewn first" {
  var route = route_through([[(0, 0), (50, 0), (100, 0), (150, 0), (200, 0)]])
  for at, purpose in [strokes.Purpose.link, :sew(7), :sew(4), :sew(5)] {
    route[at].purpose = purpose
  }

  expect plan(route, small_hoop, 99) fails :too_small(4)
}
