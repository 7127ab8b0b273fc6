import ./design
import ./failure { Failure }
import ./old_router { OldRouter }
import ./sketch

test "lengths that a split moves across a rounding are still shown the same" {
  drawing = design.parse("line 0,0 6.82,6.1\nline 0.005,-12 0.005,12")
  expect route_design(drawing, 12_000).comparison == """
                       Old route      New route
    Cuts                       1              0
    Stitches                   3              7
    Thread in all        52.5 mm        42.3 mm
      on outlines        33.1 mm        33.1 mm
      retracing           0.0 mm         9.2 mm
      links               0.0 mm         0.0 mm
      jumps              19.3 mm         0.0 mm

    Both routes put the same length of thread on every outline.

    Outline on         Old route      New route
    line 1                9.1 mm         9.1 mm
    line 2               24.0 mm        24.0 mm

    """
}

test "a gap is crossed by one link, even if that's longer than the stitch length" {
  drawing = design.parse("line -0.2,0 0,0\nline 0.3,0 0.4,0")
  expect route_design(drawing, 100).stitch_list == """
    action,x_mm,y_mm,design_line
    start,-0.200,0.000,
    sew,-0.100,0.000,1
    sew,0.000,0.000,1
    link,0.300,0.000,
    sew,0.400,0.000,2

    """
}

test "a wrong answer from the old module stops the run" {
  drawing = design.parse("\nline 0,0 2,0")
  OldRouter.sample.answer_next([])
  expect route_design(drawing, 2500) fails Failure {
    trouble: :failed_check,
    message: "line 2: the sampler's points don't run from this outline's start to its end",
  }

  OldRouter.route.answer_next(OldRouter.route([sketch.lines([(0, 0), (1999, 0)])], 2500))
  expect route_design(drawing, 2500) fails Failure {
    trouble: :failed_check,
    message: "line 2: the old and new routes put different lengths of thread on this outline",
  }
}

test "an old route that sews an outline which wasn't drawn is refused" {
  outlines = [sketch.lines([(0, 0), (2000, 0)]), sketch.lines([(2000, 0), (2000, 900)])]
  OldRouter.route.answer_next(OldRouter.route(outlines, 2500))
  expect route_design(design.parse("line 0,0 2,0"), 2500) fails Failure {
    trouble: :failed_check,
    message: "the old route sews an outline that isn't in the design",
  }
}
