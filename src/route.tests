import ./sketch { move, stitch }

// What the checks say of a route for two lines that touch across a gap of 0.1 mm.
fn verdict(proposed: [Move]) -> Rule? {
  segments = [stitch((0, 0), (900, 0)), stitch((1000, 0), (2000, 0), outline: 1)]
  broken_rule(proposed, segments, contacts.find(segments))
}

const left = move((0, 0), (900, 0), :sew(0))
const link = move((900, 0), (1000, 0), :link(0, 1))
const right = move((1000, 0), (2000, 0), :sew(1))

expect verdict([left, link, right]) is none
expect verdict([left, right]) == :unbroken
expect verdict([]) == :all_sewn_once
expect verdict([left, link]) == :all_sewn_once
expect verdict([left, link, move((1000, 0), (1999, 0), :sew(1))]) == :all_sewn_once
expect verdict([left, link, move((1000, 0), (2000, 0), :retrace(1))]) == :all_sewn_once
expect verdict([left, link, right, move((2000, 0), (1500, 0), :sew(1))]) == :all_sewn_once
expect verdict([left, link, right, move((2000, 0), (1500, 2), :retrace(1))]) == :on_the_lines
expect verdict([left, link, right, move((2000, 0), (900, 0), :link(1, 0))]) == :on_the_lines
expect verdict([left, move((900, 0), (2000, 0), :sew(1))]) == :on_the_lines
expect verdict([left, move((900, 0), (1000, 0), :jump), right]) == :shapes_uncut

expect verdict([
  left,
  link,
  move((1000, 0), (1500, 0), :sew(1)),
  move((1500, 0), (2000, 0), :jump),
  move((2000, 0), (1500, 0), :sew(1)),
]) == :shapes_uncut

// A few micrometres apart, rounding matters most. A few hundred apart, the tolerance does.
type Place = Int where -6 <= it <= 6

test "the proposed route always passes the checks" (ends: [(Place, Place, Place, Place)]) {
  scale = each(1, 7, 150, 1001)
  var segments = List<Segment>()
  for index, (a, b, c, d) in ends {
    if (a, b) == (c, d) { continue }
    segments.push(stitch((a * scale, b * scale), (c * scale, d * scale), outline: index))
  }

  _ = Route.plan(segments)
}

// Stitches this short and this close round nearly every join.
test "a route is found for every pair of stitches in a square of 3 micrometres" {
  places = List.filled_by(16, at => (at % 4 - 2, at / 4 - 2))
  stitches = places.flat_map(from => places.filter(to => to != from).map(to => stitch(from, to)))
  for first in stitches {
    for second in stitches {
      planned = Route.plan([first, Segment { ..second, outline: 1 }])
      expect planned.moves.all(step => step.kind is not :jump)
    }
  }
}
