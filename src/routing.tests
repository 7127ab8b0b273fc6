import random
import ./failure { Failure }
import ./made_up { Doodle, Patch }
import ./old_router { OldRouter }
import ./ruler
import ./sketch

test "lengths that a split moves across a rounding are still shown the same" {
  drawing = design.parse("line 0,0 6.82,6.1\nline 0.005,-12 0.005,12")
  expect route_design(drawing, 12_000).comparison == """
                       Old route      New route
    Cuts                       1              0
    Stitches                   3              7
    Thread in all        52.5 mm        42.3 mm
      on outlines        33.1 mm        33.1 mm
      retracing           0.0 mm         9.2 mm
      links               0.0 mm         0.0 mm
      jumps              19.3 mm         0.0 mm

    Both routes put the same length of thread on every outline.

    Outline on         Old route      New route
    line 1                9.1 mm         9.1 mm
    line 2               24.0 mm        24.0 mm

    """
}

test "a gap is crossed by one link, even if that's longer than the stitch length" {
  drawing = design.parse("line -0.2,0 0,0\nline 0.3,0 0.4,0")
  expect route_design(drawing, 100).stitch_list == """
    action,x_mm,y_mm,design_line
    start,-0.200,0.000,
    sew,-0.100,0.000,1
    sew,0.000,0.000,1
    link,0.300,0.000,
    sew,0.400,0.000,2

    """
}

test "a wrong answer from the old module stops the run" {
  drawing = design.parse("\nline 0,0 2,0")
  OldRouter.sample.answer_next([])
  expect route_design(drawing, 2500) fails Failure {
    trouble: :failed_check,
    message: "line 2: the sampler's points don't run from this outline's start to its end",
  }

  OldRouter.route.answer_next(OldRouter.route([sketch.lines([(0, 0), (1999, 0)])], 2500))
  expect route_design(drawing, 2500) fails Failure {
    trouble: :failed_check,
    message: "line 2: the old and new routes put different lengths of thread on this outline",
  }
}

test "an old route that sews an outline which wasn't drawn is refused" {
  outlines = [sketch.lines([(0, 0), (2000, 0)]), sketch.lines([(2000, 0), (2000, 900)])]
  OldRouter.route.answer_next(OldRouter.route(outlines, 2500))
  expect route_design(design.parse("line 0,0 2,0"), 2500) fails Failure {
    trouble: :failed_check,
    message: "the old route sews an outline that isn't in the design",
  }
}

// Routes the doodles, and judges the stitch list that comes out by each of the spec's rules.
fn try_design(doodles: [Doodle], stitch_length: StitchLength, patch: Patch = Patch {}) {
  made = patch.design(doodles) else return
  (figures, drawing) = (made.figures, design.parse(made.text))
  rows = made_up.read_rows(route_design(drawing, stitch_length).stitch_list)
  expect made_up.is_every_line_sewn(figures, rows)
  expect made_up.is_bare_fabric_left_bare(figures, rows)
  expect made_up.are_touching_lines_uncut(figures, rows)
  for outline in 0..figures.size { expect made_up.is_retracing_on_thread(rows, outline) }

  // A link is held to 0.3 mm above, whatever the stitch length.
  for action in ["sew", "retrace"] {
    expect made_up.longest(rows, action) <= F64(stitch_length + 2)
  }

  expect rows[1..].all(row => row.line.0 != row.line.1)

  // No cut is wasted, since something is sewn before the first, between each two and after the
  // last.
  runs_that_sew = Set.of(rows.filter(row => row.action == "sew").map(row => row.run))
  expect runs_that_sew.size == rows.count(row => row.action == "jump") + 1

  old_moves = OldRouter.route(drawing.map(drawn => drawn.outline), stitch_length)
  expect rows.count(row => row.action == "jump") <= old_moves[1..].count(move => move.is_jump)

  var old_lengths = List.filled(figures.size, 0.0)
  for at in 1..old_moves.size {
    move = old_moves[at]
    if not move.is_jump {
      old_lengths[move.outline] += ruler.distance(old_moves[at - 1].to, move.to)
    }
  }

  // The lengths agree to 0.005 mm over a whole outline, however often it's split.
  for outline, old_length in old_lengths {
    new_length = made_up.first_passes(rows, outline).sum(((from, to)) => ruler.distance(from, to))
    expect (new_length - old_length).abs() <= 5.0
  }
}

test "a made-up design keeps every rule" (doodles: List<Doodle>, stitch_length: StitchLength) {
  set_time_limit(120s)
  try_design(doodles, stitch_length)
}

test "200 busy designs keep every rule, at the usual stitch length" {
  var rng = random.new(7)
  for _ in 0..200 {
    try_design(List.filled_by(2 + rng.below(10), _ => Doodle.random(edit rng)), 2500)
  }
}

test "designs of every size keep every rule, anywhere on the fabric" {
  set_time_limit(120s)

  // These are about 24 mm, 100 mm, 0.5 m, 2.4 m and 20 m across.
  (scale, count, stitch_lengths) = each(
    (1, 30, [100, 250, 12_000]),
    (4, 30, [300, 2500, 12_000]),
    (20, 21, [1000, 2500, 7000]),
    (100, 6, [2500, 7000, 12_000]),
    (830, 3, [12_000, 11_999, 9000]),
  )

  var rng = random.new(scale)
  for index in 0..count {
    doodles = List.filled_by(2 + rng.below(6), _ => Doodle.random(edit rng))
    try_design(doodles, stitch_lengths[index % 3], Patch.random(edit rng, scale))
  }
}
