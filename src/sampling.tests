import ./sketch { circle, curves, lines, point }

test "outlines become segments, and a repeated corner makes none" {
  outlines = [lines([(0, 0), (0, 0), (4000, 0)]), lines([(5, 5), (6, 6)])]
  expect sample(outlines, 2500) == [
    Segment { from: point(0, 0), to: point(2000, 0), outline: 0 },
    Segment { from: point(2000, 0), to: point(4000, 0), outline: 0 },
    Segment { from: point(5, 5), to: point(6, 6), outline: 1 },
  ]
}

expect sample([circle(0, 0, 1), lines([(7, 7), (7, 7)])], 2500) fails BadSamples {
  outline: 1,
  fault: :too_small,
}

fn at(x: Int, y: Int, along: F64) -> Sample { Sample { point: point(x, y), along } }

test "a sampler that goes wrong is caught" {
  (start, corner, end) = (at(0, 0, 0.0), at(2000, 0, 1.0), at(2000, 2000, 2.0))
  cases: List<(List<Sample>, Fault)> = [
    ([], :incomplete),
    ([start], :incomplete),
    ([corner, end], :incomplete),
    ([start, corner], :incomplete),
    ([start, corner, end, at(2000, 4000, 3.0)], :incomplete),
    ([start, corner, at(1000, 0, 0.5), corner, end], :incomplete),
    ([start, at(1000, 0, F64.infinity() * 0.0), corner, end], :incomplete),
    ([start, at(1000, 0, 0.5), at(2000, 1000, 1.5), end], :skips_corner),
    ([at(0, 1, 0.0), corner, end], :off_the_line),
    ([start, corner, at(2001, 2000, 2.0)], :off_the_line),
  ]

  (samples, fault) = cases[each(0..cases.size)]
  OldRouter.sample.answer_next(samples)
  expect sample([lines([(0, 0), (2000, 0), (2000, 2000)])], 2500) fails BadSamples {
    outline: 0,
    fault,
  }
}

// What's wrong with these samples of an outline, at the usual stitch length.
fn fault_in(outline: Outline, samples: [Sample]) -> Fault? {
  _ = checked_stitches(outline, 0, samples, 2500) catch fault { return fault }
  none
}

expect fault_in(lines([(0, 0), (2501, 0)]), [at(0, 0, 0.0), at(2501, 0, 1.0)]) is none
expect fault_in(lines([(0, 0), (2502, 0)]), [at(0, 0, 0.0), at(2502, 0, 1.0)]) == :too_long

expect fault_in(circle(0, 0, 900), [at(900, 0, 0.0), at(-900, 0, 0.5), at(900, 0, 1.0)])
  == :cuts_a_bend

// One stitch for a curve that bows by three quarters of this height.
fn fault_in_arch(height: Int) -> Fault? {
  fault_in(curves([(0, 0), (500, height), (1500, height), (2000, 0)]), [
    at(0, 0, 0.0),
    at(2000, 0, 1.0),
  ])
}

test fault_in_arch {
  66  => none
  68  => :cuts_a_bend
  -68 => :cuts_a_bend
}

// An S meets its stitch in the middle, and bows by 0.052 mm on either side of that.
expect fault_in(curves([(0, 0), (700, 180), (1300, -180), (2000, 0)]), [
  at(0, 0, 0.0),
  at(2000, 0, 1.0),
]) == :cuts_a_bend

// This curve stays on the stitch's line, but runs past its end and comes back.
expect fault_in(curves([(0, 0), (3000, 0), (3000, 0), (2000, 0)]), [
  at(0, 0, 0.0),
  at(2000, 0, 1.0),
]) == :cuts_a_bend

test "a stitch that leaves 0.14 mm of a hairpin unsewn is caught" {
  hairpin = curves([(0, 0), (32_880, 0), (-14_400, 0), (12_000, 0)])
  expect checked_stitches(
    hairpin,
    0,
    [at(0, 0, 0.0), at(12_000, 0, 1.0)],
    12_000,
  ) fails :cuts_a_bend
}

// This curve's second part is a loop, which the samples leave out.
expect fault_in(curves([(0, 0), (0, 0), (900, 0), (900, 0), (2000, 0), (900, 900), (900, 0)]), [
  at(0, 0, 0.0),
  at(900, 0, 1.0),
  at(900, 0, 2.0),
]) == :cuts_a_bend

type Pull = Int where -40_000 <= it <= 40_000

// Finds how far a curve's control points can be pulled from its one stitch before that's refused,
// and measures each curve that it tries.
test "a stitch passes if its curve is within 0.05 mm, and never if it's over 0.051 mm away" (
  pulls: [Pull; 4],
  length: StitchLength,
) {
  samples = [at(0, 0, 0.0), at(length, 0, 1.0)]
  var passed = 0, refused = 1 << 16
  while refused - passed > 1 {
    share = (passed + refused) / 2
    [a, b, c, d] = pulls.map(pull => pull * share / (1 << 16)) else panic("there are four")
    controls = [(0, 0), (length / 3 + a, b), (2 * length / 3 + c, d), (length, 0)]
    stray = furthest_from_its_stitch(controls)
    _ = checked_stitches(curves(controls), 0, samples, length) catch fault {
      expect fault == :cuts_a_bend and stray > 50.0
      refused = share
      continue
    }

    expect stray <= 51.0
    passed = share
  }
}

// How far a Bézier curve that runs along y = 0 gets from the stitch between its ends.
fn furthest_from_its_stitch(controls: [(Int, Int); 4]) -> F64 {
  var furthest = 0.0
  for step in 0..=2000 {
    (t, rest) = (F64(step) / 2000.0, F64(2000 - step) / 2000.0)
    var x = 0.0, y = 0.0
    for index, weight in [rest.powi(3), 3.0 * rest * rest * t, 3.0 * rest * t * t, t.powi(3)] {
      x += weight * F64(controls[index].0)
      y += weight * F64(controls[index].1)
    }

    furthest = max(furthest, y.hypot(x - x.clamp(0.0, F64(controls[3].0))))
  }

  furthest
}

test "any one point that's moved by 0.002 mm, lost or out of turn is caught" {
  pairs = [
    (0, 0),
    (5000, -9000),
    (15_000, -9000),
    (20_000, 0),
    (25_000, 9000),
    (9000, 14_000),
    (0, 20_000),
  ]
  outline = each(lines(pairs), curves(pairs), circle(-9_000_000, 9_000_000, 7000))
  samples = OldRouter.sample(outline, 2500)
  expect fault_in(outline, samples) is none

  for index, good in samples {
    (before, after) = (samples[..index], samples[index + 1..])
    for (x, y) in [(2, 0), (-2, 0), (0, 2), (0, -2)] {
      moved = at(good.point.x + x, good.point.y + y, good.along)
      expect fault_in(outline, before + [moved] + after) == :off_the_line
    }

    if not after.is_empty() {
      expect fault_in(outline, before + [after[0], good] + after[1..]) is not none
    }

    // The sampler is cautious on a curve, and may give it a point that isn't needed.
    if outline is not :curves(_) { expect fault_in(outline, before + after) is not none }
  }
}

// Few values make loops, cusps and curves that double back common.
type Shift = Int where -3 <= it <= 3
type Scale = Int where 1 <= it <= 30_000

test "the real sampler's points pass" (
  steps: [(Shift, Shift); 7],
  scale: Scale,
  stitch_length: StitchLength,
) {
  pairs = steps.map(((x, y)) => (x * scale, y * scale)) + [(4 * scale, 0), (0, 0), (0, 4 * scale)]
  _ = sample([lines(pairs), curves(pairs), circle(steps[0].0, steps[0].1, scale)], stitch_length)
}

test "the real sampler's points pass at the edges of the fabric" {
  edge = 10_000_000
  corners = [(-edge, -edge), (edge, edge), (-edge, edge), (edge, -edge)]
  _ = sample([lines(corners), curves(corners), circle(0, 0, edge)], 12_000)
}
