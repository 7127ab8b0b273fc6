import ./moves { Kind }
import ./sketch { move, stitch }

// What the checks say of a route for two lines that touch across a gap of 0.1 mm.
fn verdict(proposed: [Move]) -> Rule? {
  segments = [stitch((0, 0), (900, 0)), stitch((1000, 0), (2000, 0), outline: 1)]
  broken_rule(proposed, segments, contacts.find(segments))
}

const left = move((0, 0), (900, 0), :sew(0))
const link = move((900, 0), (1000, 0), :link(0, 1))
const right = move((1000, 0), (2000, 0), :sew(1))

expect verdict([left, link, right]) is none
expect verdict([left, right]) == :unbroken
expect verdict([]) == :all_sewn_once
expect verdict([left, link]) == :all_sewn_once
expect verdict([left, link, move((1000, 0), (1999, 0), :sew(1))]) == :all_sewn_once
expect verdict([left, link, move((1000, 0), (2000, 0), :retrace(1))]) == :all_sewn_once
expect verdict([left, link, right, move((2000, 0), (1500, 0), :sew(1))]) == :all_sewn_once
expect verdict([left, link, right, move((2000, 0), (1500, 2), :retrace(1))]) == :on_the_lines
expect verdict([left, link, right, move((2000, 0), (900, 0), :link(1, 0))]) == :on_the_lines
expect verdict([left, move((900, 0), (2000, 0), :sew(1))]) == :on_the_lines
expect verdict([left, move((900, 0), (1000, 0), :jump), right]) == :shapes_uncut

expect verdict([
  left,
  link,
  move((1000, 0), (1500, 0), :sew(1)),
  move((1500, 0), (2000, 0), :jump),
  move((2000, 0), (1500, 0), :sew(1)),
]) == :shapes_uncut

// The verdict on a route that goes from 1000,0 to each of these places along the second line.
fn verdict_on_passes(stops: [(Int, Kind)]) -> Rule? {
  var proposed: List<Move> = [left, link], from = 1000
  for (to, kind) in stops {
    proposed.push(move((from, 0), (to, 0), kind))
    from = to
  }

  verdict(proposed)
}

const sew = Kind.sew(1)
const again = Kind.retrace(1)

test verdict_on_passes {
  [(2000, sew), (1000, again)]                => none
  [(1300, sew), (1600, sew), (2000, sew), (1500, again), (1100, again)] => none
  [(2000, again), (1000, sew)]                => :sewn_first
  [(1999, sew), (2000, again), (1999, sew)]   => :sewn_first
  [(2000, sew), (1000, again), (2000, again)] => :retraced_once
  [(2000, sew), (1500, again), (1501, again)] => :retraced_once
}

test "the checks accept just the short walks that a tally of passes accepts" {
  segments = [stitch((0, 0), (3, 0))]
  (start, size) = (each(0..4), each(1..=4))
  for code in 0..6.pow(size) {
    var proposed = List<Move>(), from = start, tally = [0; 3], is_fair = true
    for step in 0..size {
      digit = code / 6.pow(step) % 6
      (to, earlier_passes) = ((from + 1 + digit % 3) % 4, digit / 3)
      proposed.push(
        move((from, 0), (to, 0), if earlier_passes == 0 { :sew(0) } else { :retrace(0) })
      )
      for place in min(from, to)..max(from, to) {
        if tally[place] != earlier_passes { is_fair = false }
        tally[place] += 1
      }

      from = to
    }

    expect (broken_rule(proposed, segments, []) is none) == (is_fair and not tally.has(0))
  }
}

// A few micrometres apart, rounding matters most. A few hundred apart, the tolerance does.
type Slot = Int where -6 <= it <= 6

test "the proposed route always passes the checks" (ends: [(Slot, Slot, Slot, Slot)]) {
  scale = each(1, 7, 150, 1001)
  var segments = List<Segment>()
  for index, (a, b, c, d) in ends {
    if (a, b) == (c, d) { continue }
    segments.push(stitch((a * scale, b * scale), (c * scale, d * scale), outline: index))
  }

  _ = Route.plan(segments)
}

// Stitches this short and this close round nearly every join.
test "a route is found for every pair of stitches in a square of 3 micrometres" {
  places = List.filled_by(16, at => (at % 4 - 2, at / 4 - 2))
  stitches = places.flat_map(from => places.filter(to => to != from).map(to => stitch(from, to)))
  for first in stitches {
    for second in stitches {
      planned = Route.plan([first, Segment { ..second, outline: 1 }])
      expect planned.moves.all(step => step.kind is not :jump)
    }
  }
}

test "a split counts only where a first pass starts or ends at a join" {
  // The bar's middle is a join, but the route goes straight on through it, and turns on the way
  // back.
  bar = stitch((0, 0), (2500, 0))
  expect Route.plan([bar, stitch((500, 0), (500, 900), outline: 1)]).count_splits(2) == [0, 0]

  // Here it leaves the bar to go round a loop.
  corners = [(1200, 0), (2200, 2000), (200, 2000), (1200, 0)]
  triangle = List.filled_by(3, at => stitch(corners[at], corners[at + 1], outline: 1))
  expect Route.plan([bar] + triangle).count_splits(2) == [1, 0]

  halves = [move((0, 0), (1200, 0), :sew(0)), move((1200, 0), (2500, 0), :sew(0))]
  expect splits_at_joins(halves, [bar], []).is_empty()
}
