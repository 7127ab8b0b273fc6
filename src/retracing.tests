import random
import ./old_router { StitchLength }
import ./outline { Outline }
import ./ruler
import ./sampling
import ./sketch { circle, graph_of, lines }
import ./stitch_graph { Edge }

fn length_of(edge: Edge, joined: StitchGraph) -> F64 {
  ruler.distance(joined.points[edge.from], joined.points[edge.to])
}

// The length of drawn line that's sewn twice, to the nearest millimetre.
fn retraced(outlines: [Outline], stitch_length: StitchLength = 2500) -> F64 {
  joined = graph_of(sampling.sample(outlines, stitch_length))
  var total = 0.0
  for index, passes in count_passes(joined) {
    if passes == 2 { total += length_of(joined.edges[index], joined) }
  }

  (total / 1000.0).round()
}

fn across(y: Int, left: Int, right: Int) -> Outline {
  lines([(left * 1000, y * 1000), (right * 1000, y * 1000)])
}

fn down(x: Int, top: Int, bottom: Int) -> Outline {
  lines([(x * 1000, top * 1000), (x * 1000, bottom * 1000)])
}

expect retraced([circle(0, 0, 9000), circle(9000, 0, 9000)]) == 0.0
expect retraced([across(0, 0, 30), down(4, 0, 20)]) == 4.0    // a T's shortest arm
expect retraced([across(0, -3, 30), down(0, -5, 20)]) == 8.0  // a cross's two shortest arms

// A window with four panes needs just one corner sewn again.
expect retraced([0, 10, 20].flat_map(at => [across(at, 0, 20), down(at, 0, 20)])) == 20.0

test "a T that's traced with a point every 0.1 mm retraces just its shortest arm" {
  bar = lines(List.filled_by(1001, at => (at * 100, 0)))
  stem = lines(List.filled_by(801, at => (10_000, at * 100)))
  expect retraced([bar, stem]) == 10.0
}

test "a link that isn't needed is still used if it saves retracing" {
  // The rungs stop short of both sides of the frame.
  frame = lines([(0, 0), (20_000, 0), (20_000, 20_000), (0, 20_000), (0, 0)])
  rungs = [5000, 10_000, 15_000].map(y => lines([(200, y), (19_800, y)]))
  expect retraced([frame] + rungs) == 10.0
}

// Lines that are 3 mm apart, a row and then a column in turn.
fn grid(side: Int) -> List<Outline> {
  List
    .filled_by(side / 3 + 1, at => 3 * at)
    .flat_map(at => [across(at, 0, side), down(at, 0, side)])
}

fn tails(side: Int, right: Int, left: Int) -> List<Outline> {
  [across(side, side, side + right), across(side, 0, -left)]
}

test "a grid's two long tails are sewn once, whether they're drawn first or last" {
  side = each(120, 180)
  outlines = each(grid(side) + tails(side, 200, 200), tails(side, 200, 200) + grid(side))
  expect retraced(outlines, each(2500, 3000)) == F64(2 * side)
}

// Draws each line several times, 0.1 mm further right and down each time.
fn redrawn(outlines: [Outline], times: Size) -> List<Outline> {
  outlines.flat_map(line => List.filled_by(times, time => {
    lines([line.corner(0), line.corner(1)].map(end => (end.x + 100 * time, end.y + 100 * time)))
  }))
}

test "a T that's drawn three times retraces little more than its shortest arm" {
  stitch_length = 100 * each(3..41)
  expect retraced(redrawn([across(0, 0, 100), down(10, 0, 80)], 3), stitch_length) < 20.0
}

// The same lines can come as short stitches, as many points, or as many short outlines. Which it is
// shouldn't change what's retraced.
type Spacing = Int where 50 <= it <= 600
type Grain = usual | stitches(Spacing) | points(Spacing) | outlines(Spacing)

fn Grain.retraced(self, outlines: [Outline]) -> F64 {
  match self {
    :usual => retraced(outlines)
    :stitches(spacing) => retraced(outlines, max(spacing, 100))
    :points(spacing) => retraced(outlines.map(outline => lines(traced(outline, spacing))))
    :outlines(spacing) => retraced(outlines.flat_map(outline => {
      points = traced(outline, spacing)
      List.filled_by(points.size - 1, at => lines(points[at..at + 2]))
    }))
  }
}

// Points along a straight line, about `spacing` apart.
fn traced(line: Outline, spacing: Spacing) -> List<(Int, Int)> {
  (from, to) = (line.corner(0), line.corner(1))
  count = from.distance_squared(to).isqrt().ceil_div(spacing)
  List.filled_by(count + 1, at => {
    (from.x + (to.x - from.x) * at / count, from.y + (to.y - from.y) * at / count)
  })
}

type Reach = Int where 1 <= it <= 40

test "a shape with no loops retraces all but its longest path" (teeth: [Reach; 7], grain: Grain) {
  var comb: List<Outline> = [across(0, 0, 30)], longest = 0
  for index, tooth in teeth {
    comb.push(down(index * 5, 0, tooth))
    for earlier in 0..index {
      longest = max(longest, teeth[earlier] + (index - earlier) * 5 + tooth)
    }
  }

  expect grain.retraced(comb) == F64(30 + teeth.sum() - longest)
}

// The next three tests draw shapes that are too large or too crowded to search trail by trail, but
// whose least retracing is known.
test "a grid with two tails retraces half its edge, whatever its size and the order drawn" {
  var rng = random.new(each(0..40))
  side = 3 * (20 + rng.below(41))
  var outlines = grid(side) + tails(side, 20 + rng.below(200), 20 + rng.below(200))
  rng.shuffle(edit outlines)

  // The edge's odd nodes pair up with their neighbors, which takes every other 3 mm of it.
  expect retraced(outlines, 3000) == F64(if side % 6 == 0 { 2 * side } else { 2 * side - 3 })
}

test "a comb whose lines are redrawn retraces all but its longest path, give or take its joins" {
  var rng = random.new(each(0..40))
  (times, stitch_length) = (3 + 2 * rng.below(2), 300 + rng.below(1200))
  teeth = List.filled_by(3, _ => 10 + rng.below(90))
  comb = [across(0, 0, 40)] + List.filled_by(3, at => down(20 * at, 0, teeth[at]))
  longest = max(teeth[0] + 40 + teeth[2], teeth[1] + 20 + max(teeth[0], teeth[2]))

  // Lines that run side by side are joined only where their stitches end.
  least = F64(40 + teeth.sum() - longest)
  expect (retraced(redrawn(comb, times), stitch_length) - least).abs() <= 10.0
}

type Fringe = Int where 0 <= it <= 200
type Tail = Int where 5 <= it <= 90

test "two tails are sewn once, however many short threads are drawn before them" (
  fringe: Fringe,
  first: Tail,
  second: Tail,
) {
  frame = lines([(0, 0), (900_000, 0), (900_000, 9000), (0, 9000), (0, 0)])
  threads = List.filled_by(fringe, at => down(2 + 2 * at, 0, -1))
  expect retraced([frame] + threads + [down(890, 0, -first), down(894, 0, -second)])
    == F64(fringe + 4)
}

type Slot = Int where 0 <= it <= 9

test "no edge is sewn three times, and a shape is left with at most two odd nodes" (
  ends: [(Slot, Slot, Slot, Slot)],
) {
  outlines = ends.map(((a, b, c, d)) => lines([(a * 700, b * 700), (c * 700 + 1, d * 700)]))
  joined = graph_of(sampling.sample(outlines, 2500))
  var degrees = List.filled(joined.points.size, 0)
  for index, passes in count_passes(joined) {
    edge = joined.edges[index]
    expect if edge.is_needed { 1 <= passes <= 2 } else { 0 <= passes <= 1 }
    degrees[edge.from] += passes
    degrees[edge.to] += passes
  }

  for shape in joined.shapes { expect shape.count(node => degrees[node] % 2 == 1) <= 2 }
}

// A line between two of 16 places, which are the bits of `ends`.
data Bar { ends: Int, length: Int }

// The least retracing that a connected drawing needs, by trying every set of bars.
fn least_retracing(bars: [Bar]) -> Int {
  // For each set of places, the least retracing that leaves just those odd.
  var least = List.filled(1 << 16, 1_000_000), odd = 0
  for bar in bars { odd ^= bar.ends }
  least[odd] = 0
  for bar in bars {
    for set in 0..least.size {
      least[set] = min(least[set], least[set ^ bar.ends] + bar.length)
    }
  }

  var best = least[0]
  for first in 0..16 {
    for second in 0..first { best = min(best, least[(1 << first) | (1 << second)]) }
  }

  best
}

test "over 30 made-up lattices, retracing is within 2% of the least possible" {
  grain = each(Grain.usual, :stitches(100), :points(250), :outlines(150))
  var rng = random.new(1), total = 0.0, least_total = 0
  for _ in 0..30 {
    xs = List.filled_by(4, at => at * 12 + rng.below(10))
    ys = List.filled_by(4, at => at * 12 + rng.below(10))

    // The top row and the columns are always drawn, so the lattice is connected.
    var outlines = List<Outline>(), bars = List<Bar>()
    for place in 0..16 {
      (column, row) = (place % 4, place / 4)
      if row < 3 {
        outlines.push(down(xs[column], ys[row], ys[row + 1]))
        bars.push(Bar { ends: 0b10001 << place, length: ys[row + 1] - ys[row] })
      }

      if column < 3 and (row == 0 or rng.below(3) > 0) {
        outlines.push(across(ys[row], xs[column], xs[column + 1]))
        bars.push(Bar { ends: 0b11 << place, length: xs[column + 1] - xs[column] })
      }
    }

    total += grain.retraced(outlines)
    least_total += least_retracing(bars)
  }

  expect F64(least_total) <= total <= 1.02 * F64(least_total)
}
