// Writes a route as CSV, with a row for each place that the needle goes.
import ./design { Drawn }
import ./geometry { Point, millimetres }
import ./strokes { Stroke }

pub fn csv(route: [Stroke], drawing: [Drawn]) -> Text {
  var list = "action,x_mm,y_mm,design_line\n"
  if route.first() is some(first) { list += row("start", first.from) }
  for stroke in route {
    list += match stroke.purpose {
      :sew(outline) => row("sew", stroke.to, "{drawing[outline].line}")
      :retrace(outline) => row("retrace", stroke.to, "{drawing[outline].line}")
      :link => row("link", stroke.to)
      :jump => row("jump", stroke.to)
    }
  }

  list
}

fn row(action: Str, to: Point, line: Str = "") -> Text {
  "{action},{millimetres(to.x)},{millimetres(to.y)},{line}\n"
}
