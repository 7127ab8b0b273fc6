// The old and the new route in one form, so that the same code measures and draws both.
import ./geometry { Point }
import ./old_router { OldMove }
import ./route { Route }

// The number is the index of an outline.
pub type Purpose = sew(Size) | retrace(Size) | link | jump
pub data Stroke { from: Point, to: Point, purpose: Purpose }

// The first move only brings the needle to its starting point, so it uses no thread.
pub fn of_old(moves: [OldMove]) -> List<Stroke> {
  claim result.size == max(moves.size - 1, 0)
  claim every at, stroke in result {
    stroke.from == moves[at].to
      and stroke.to == moves[at + 1].to
      and if moves[at + 1].is_jump {
        stroke.purpose is :jump
      } else {
        stroke.purpose == :sew(moves[at + 1].outline)
      }
  }

  var strokes = List<Stroke>()
  for at in 1..moves.size {
    move = moves[at]
    purpose: Purpose = if move.is_jump { :jump } else { :sew(move.outline) }
    strokes.push(Stroke { from: moves[at - 1].to, to: move.to, purpose })
  }

  strokes
}

// There's a stroke for each move, in order, with the same ends and kind, on its segment's outline.
pub spec fn pass_on(strokes: [Stroke], planned: Route) -> Bool {
  strokes.size == planned.moves.size and every at, move in planned.moves {
    strokes[at].from == move.from and strokes[at].to == move.to and match strokes[at].purpose {
      :sew(outline) => move.kind is :sew(on) and planned.segments.get(on)?.outline == outline
      :retrace(outline) =>
        move.kind is :retrace(on) and planned.segments.get(on)?.outline == outline
      :link => move.kind is :link(_, _)
      :jump => move.kind is :jump
    }
  }
}

pub fn of_new(planned: Route) -> List<Stroke> {
  claim pass_on(result, planned)

  planned.moves.map(move => {
    purpose: Purpose = match move.kind {
      :sew(segment) => :sew(planned.segments[segment].outline)
      :retrace(segment) => :retrace(planned.segments[segment].outline)
      :link(_, _) => :link
      :jump => :jump
    }

    Stroke { from: move.from, to: move.to, purpose }
  })
}
