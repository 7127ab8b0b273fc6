import ./sketch { lines, through }

test "the report sets jumps, links and retracing apart from the outlines" {
  old_route = through([(2000, 0, :sew(0)), (500, 200, :jump), (500, 1200, :sew(1))])
  new_route =
    through([(2000, 0, :sew(0)), (500, 0, :retrace(0)), (500, 200, :link), (500, 1200, :sew(1))])

  drawing = [
    Drawn { line: 2, outline: lines([(0, 0), (2000, 0)]) },
    Drawn { line: 5, outline: lines([(500, 200), (500, 1200)]) },
  ]

  expect Comparison.of(old_route, new_route, [0, 0]).report(drawing) == """
                       Old route      New route
    Cuts                       1              0
    Stitches                   2              4
    Thread in all         4.5 mm         4.7 mm
      on outlines         3.0 mm         3.0 mm
      retracing           0.0 mm         1.5 mm
      links               0.0 mm         0.2 mm
      jumps               1.5 mm         0.0 mm

    Both routes put the same length of thread on every outline.

    Outline on         Old route      New route
    line 2                2.0 mm         2.0 mm
    line 5                1.0 mm         1.0 mm

    """
}

test "lengths may differ only by the rounding of a split" {
  old_route = through([(2000, 0, :sew(0))])
  _ = Comparison.of(old_route, through([(700, 1, :sew(0)), (2000, 0, :sew(0))]), [1])

  (new_route, splits) = each(
    (through([]), 0),
    (through([(1999, 0, :sew(0))]), 0),
    (through([(2000, 0, :retrace(0))]), 0),
    (through([(700, 0, :sew(0)), (2003, 0, :sew(0))]), 1),
  )

  expect Comparison.of(old_route, new_route, [splits]) fails LengthsDiffer { outline: 0 }
}

test "more stitches earn no allowance, and nor do another outline's splits" {
  old_route = through([(2000, 0, :sew(0))])
  new_route = through([(500, 0, :sew(0)), (1000, 0, :sew(0)), (2002, 0, :sew(0))])
  expect Comparison.of(old_route, new_route, [1, 0]) succeeds
  expect Comparison.of(old_route, new_route, [0, 9]) fails LengthsDiffer { outline: 0 }
}

test "thread on the wrong outline is caught, though the totals agree" {
  old_route = through([(900, 0, :sew(0)), (2000, 0, :sew(1))])
  new_route = through([(900, 0, :sew(1)), (2000, 0, :sew(0))])
  expect Comparison.of(old_route, new_route, [0, 0]) fails LengthsDiffer { outline: 0 }
}

// An outline's length is close to where it would be rounded the other way. In micrometres, `offset`
// is how close, and `drift` is what the new route adds.
type Tenths = Int where 1 <= it <= 40
type Slack = Int where -2 <= it <= 2
data Sewn { tenths: Tenths, offset: Slack, drift: Slack }

fn sew_each(lengths: [Int], retraced: Int) -> List<Stroke> {
  var route = through([(retraced, 0, :retrace(0))])
  for outline, length in lengths { route += through([(length, 0, :sew(outline))]) }
  route
}

test "a difference that passes the check never shows" (outlines: List<Sewn>, retraced: Tenths) {
  lengths = outlines.map(sewn => 100 * sewn.tenths + 50 + sewn.offset)
  drifted = List.filled_by(outlines.size, at => lengths[at] + outlines[at].drift)
  drawing = lengths.map(length => Drawn { line: 1, outline: lines([(0, 0), (length, 0)]) })
  (old_route, splits) = (sew_each(lengths, 0), outlines.map(_ => 1))

  report = Comparison.of(old_route, sew_each(drifted, 100 * retraced), splits).report(drawing)
  exact = Comparison.of(old_route, sew_each(lengths, 100 * retraced), splits).report(drawing)
  expect report == exact
  for line in report.lines() {
    if line.words().list() is ["on" | "line", _, before, "mm", after, "mm"] {
      expect before == after
    }
  }
}
