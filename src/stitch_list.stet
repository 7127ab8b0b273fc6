// Writes a route as CSV, with a row for each place that the needle goes.
import ./design { Drawn }
import ./geometry { Point, millimetres }
import ./strokes { Stroke }

pub fn csv(route: [Stroke], drawing: [Drawn]) -> Text {
  // A row has only the end of its stroke, which loses nothing if the stroke starts at the row
  // above.
  proved require every at in 1..route.size { route[at].from == route[at - 1].to }
  claim result == listing(route, drawing)

  var list = "action,x_mm,y_mm,design_line\n"
  if route.first() is some(first) { list += row("start", first.from) }
  spec heading = list
  for at, stroke in route {
    invariant list == heading.bytes + route[..at].flat_map(done => row_for(done, drawing))

    list += match stroke.purpose {
      :sew(outline) => row("sew", stroke.to, "{drawing[outline].line}")
      :retrace(outline) => row("retrace", stroke.to, "{drawing[outline].line}")
      :link => row("link", stroke.to)
      :jump => row("jump", stroke.to)
    }
  }

  list
}

fn row(action: Str, to: Point, line: Str = "") -> Text {
  claim result == cells(action, to, line)

  "{action},{millimetres(to.x)},{millimetres(to.y)},{line}\n"
}

// The format that README.md describes: a heading, the start, and then one row for each stroke.
pub spec fn listing(route: [Stroke], drawing: [Drawn]) -> [u8] {
  "action,x_mm,y_mm,design_line\n".bytes
    + (if route.first() is some(first) { cells("start", first.from, "") } else { [] })
    + route.flat_map(stroke => row_for(stroke, drawing))
}

spec fn row_for(stroke: Stroke, drawing: [Drawn]) -> [u8] {
  match stroke.purpose {
    :sew(outline) => cells("sew", stroke.to, line_cell(outline, drawing))
    :retrace(outline) => cells("retrace", stroke.to, line_cell(outline, drawing))
    :link => cells("link", stroke.to, "")
    :jump => cells("jump", stroke.to, "")
  }
}

spec fn line_cell(outline: Int, drawing: [Drawn]) -> [u8] {
  if drawing.get(outline) is some(drawn) { signed_decimal(drawn.line) } else { [] }
}

// Three places give each coordinate exactly.
spec fn cells(action: [u8], to: Point, line: [u8]) -> [u8] {
  action
    + [',']
    + fixed_point_text(to.x, 3)
    + [',']
    + fixed_point_text(to.y, 3)
    + [',']
    + line
    + ['\n']
}
