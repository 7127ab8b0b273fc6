import ./sketch { circle, curves, lines, point }

test "outlines become segments, and a repeated corner makes none" {
  outlines = [lines([(0, 0), (0, 0), (4000, 0)]), lines([(5, 5), (6, 6)])]
  expect sample(outlines, 2500) == [
    Segment { from: point(0, 0), to: point(2000, 0), outline: 0 },
    Segment { from: point(2000, 0), to: point(4000, 0), outline: 0 },
    Segment { from: point(5, 5), to: point(6, 6), outline: 1 },
  ]
}

expect sample([circle(0, 0, 1), lines([(7, 7), (7, 7)])], 2500) fails BadSamples {
  outline: 1,
  fault: :too_small,
}

fn at(x: Int, y: Int, along: F64) -> Sample { Sample { point: point(x, y), along } }

test "a sampler that goes wrong is caught" {
  (start, corner, end) = (at(0, 0, 0.0), at(2000, 0, 1.0), at(2000, 2000, 2.0))
  cases: List<(List<Sample>, Fault)> = [
    ([], :incomplete),
    ([start], :incomplete),
    ([corner, end], :incomplete),
    ([start, corner], :incomplete),
    ([start, corner, end, at(2000, 4000, 3.0)], :incomplete),
    ([start, corner, at(1000, 0, 0.5), corner, end], :incomplete),
    ([start, at(1000, 0, F64.infinity() * 0.0), corner, end], :incomplete),
    ([start, at(1000, 0, 0.5), at(2000, 1000, 1.5), end], :skips_corner),
    ([at(0, 1, 0.0), corner, end], :off_the_line),
    ([start, corner, at(2001, 2000, 2.0)], :off_the_line),
  ]

  (samples, fault) = cases[each(0..cases.size)]
  OldRouter.sample.answer_next(samples)
  expect sample([lines([(0, 0), (2000, 0), (2000, 2000)])], 2500) fails BadSamples {
    outline: 0,
    fault,
  }
}

expect check(lines([(0, 0), (2502, 0)]), [at(0, 0, 0.0), at(2502, 0, 1.0)], 2500) fails :too_long

expect check(
  circle(0, 0, 900),
  [at(900, 0, 0.0), at(-900, 0, 0.5), at(900, 0, 1.0)],
  2500,
) fails :cuts_a_bend

// Few values make loops, cusps and curves that double back common.
type Step = Int where -3 <= it <= 3
type Scale = Int where 1 <= it <= 30_000

test "the real sampler's points pass" (
  steps: [(Step, Step); 7],
  scale: Scale,
  stitch_length: StitchLength,
) {
  pairs = steps.map(((x, y)) => (x * scale, y * scale)) + [(4 * scale, 0), (0, 0), (0, 4 * scale)]
  _ = sample([lines(pairs), curves(pairs), circle(steps[0].0, steps[0].1, scale)], stitch_length)
}

test "the real sampler's points pass at the edges of the fabric" {
  edge = 10_000_000
  corners = [(-edge, -edge), (edge, edge), (-edge, edge), (edge, -edge)]
  _ = sample([lines(corners), curves(corners), circle(0, 0, edge)], 12_000)
}
