// The old and the new route in one form, so that the same code measures and draws both.
import ./geometry { Point }
import ./old_router { OldMove }
import ./route { Route }

// The number is the index of an outline.
pub type Purpose = sew(Size) | retrace(Size) | link | jump
pub data Stroke { from: Point, to: Point, purpose: Purpose }

// The first move only brings the needle to its starting point, so it uses no thread.
pub fn of_old(moves: [OldMove]) -> List<Stroke> {
  var strokes = List<Stroke>()
  for at in 1..moves.size {
    move = moves[at]
    purpose: Purpose = if move.is_jump { :jump } else { :sew(move.outline) }
    strokes.push(Stroke { from: moves[at - 1].to, to: move.to, purpose })
  }

  strokes
}

pub fn of_new(planned: Route) -> List<Stroke> {
  planned.moves.map(move => {
    purpose: Purpose = match move.kind {
      :sew(segment) => :sew(planned.segments[segment].outline)
      :retrace(segment) => :retrace(planned.segments[segment].outline)
      :link(_, _) => :link
      :jump => :jump
    }

    Stroke { from: move.from, to: move.to, purpose }
  })
}
