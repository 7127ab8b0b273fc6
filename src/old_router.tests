import ./sketch { circle, curves, lines, point, points }

test "a line gets even stitches, and a point at each corner" {
  samples = OldRouter.sample(lines([(0, 0), (6000, 0), (6000, 1000)]), 2500)
  expect samples.map(sample => sample.point)
    == points([(0, 0), (2000, 0), (4000, 0), (6000, 0), (6000, 1000)])
  expect samples[0].along == 0.0 and samples[3].along == 1.0 and samples[4].along == 2.0
}

test "a circle closes, and a small one gets shorter stitches" {
  large = OldRouter.sample(circle(0, 0, 20_000), 2500)
  expect large.size == 52
    and large[0].point == point(20_000, 0)
    and large[51].point == large[0].point
  expect OldRouter.sample(circle(0, 0, 1000), 2500).size == 11
}

test "a curve gets even stitches though its speed varies" {
  samples = OldRouter.sample(curves([(0, 0), (0, 0), (9000, 0), (9000, 0)]), 2000)
  expect samples.size == 6
  for index, sample in samples { expect (sample.point.x - index * 1800).abs() <= 2 }
}

test "the old route jumps unless an outline starts where the last one ended" {
  outlines = [lines([(0, 0), (9, 0)]), lines([(9, 0), (9, 9)]), lines([(0, 0), (0, 9)])]
  expect OldRouter.route(outlines, 2500) == [
    OldMove { to: point(0, 0), outline: 0, is_jump: true },
    OldMove { to: point(9, 0), outline: 0, is_jump: false },
    OldMove { to: point(9, 9), outline: 1, is_jump: false },
    OldMove { to: point(0, 0), outline: 2, is_jump: true },
    OldMove { to: point(0, 9), outline: 2, is_jump: false },
  ]
}
