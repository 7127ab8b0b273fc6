import ./retracing
import ./segment { Segment }
import ./sketch { graph_of, move, stitch }

fn tour_of(segments: [Segment]) -> List<Move> {
  joined = graph_of(segments)
  walk(joined, retracing.count_passes(joined))
}

test "a T is sewn in one run, doubling back along its shortest arm" {
  expect tour_of([stitch((0, 0), (2500, 0)), stitch((500, 0), (500, 900), outline: 1)]) == [
    move((2500, 0), (0, 0), :sew(0)),
    move((0, 0), (500, 0), :retrace(0)),
    move((500, 0), (500, 900), :sew(1)),
  ]
}

test "a narrow gap is linked, and a jump goes to the nearer end of the next shape" {
  expect tour_of([
    stitch((0, 0), (900, 0)),
    stitch((2000, 0), (1000, 0), outline: 1),
    stitch((4000, 0), (3000, 0), outline: 2),
  ])
    == [
      move((0, 0), (900, 0), :sew(0)),
      move((900, 0), (1000, 0), :link(0, 1)),
      move((1000, 0), (2000, 0), :sew(1)),
      move((2000, 0), (3000, 0), :jump),
      move((3000, 0), (4000, 0), :sew(2)),
    ]
}

test "a figure of eight is sewn as it was drawn, with no stitch split at the crossing" {
  corners = [(0, 0), (2000, 2000), (2000, 0), (0, 2000), (0, 0)]
  expect tour_of(List.filled_by(4, at => stitch(corners[at], corners[at + 1])))
    == List.filled_by(4, at => move(corners[at], corners[at + 1], :sew(at)))
}

expect tour_of([]).is_empty()
