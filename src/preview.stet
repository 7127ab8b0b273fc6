// Draws the old and the new route side by side, as SVG. Sizes here are in pixels.
import markup
import ./geometry { Point }
import ./strokes { Purpose, Stroke }

const panel_size = 480.0
const margin = 30.0
const heading_height = 30.0
const legend_height = 40.0

// Layers are drawn in this order. A width is a multiple of the thread's.
table Layer | label: Str        | color: Str | width: F64 | dashes: Str {
  retracing | "Retracing"       | "#f5b83d"  | 3.5        | "none"
  sewing    | "Stitches"        | "#23407a"  | 1.0        | "none"
  links     | "Link over a gap" | "#12a06b"  | 3.0        | "none"
  jumps     | "Jump, to be cut" | "#d6342c"  | 0.7        | "5 4"
}

table layer_of(purpose: Purpose) -> Layer {
  :sew(_)     => :sewing
  :retrace(_) => :retracing
  :link       => :links
  :jump       => :jumps
}

pub fn svg(old_route: [Stroke], new_route: [Stroke]) -> Text {
  require not old_route.is_empty()

  view = View.around(old_route)
  width = 2.0 * panel_size + 4.0 * margin
  height = (heading_height + view.height + 2.0 * margin + legend_height).ceil()
  picture: Html = """
    <svg xmlns="http://www.w3.org/2000/svg" viewBox="0 0 {width} {height}" font-family="sans-serif" font-size="15">
    <rect width="{width}" height="{height}" fill="#fbf8f1"/>
    {panel("Old route", old_route, view, margin)}
    {panel("New route", new_route, view, panel_size + 3.0 * margin)}
    {legend(height - legend_height / 2.0)}
    </svg>

    """

  picture.text()
}

// Fits the design to a panel. `origin` is its top left corner, and `indent` centers it.
type View { origin: Point, scale: F64, indent: F64, height: F64 }

fn View.around(route: [Stroke]) -> View {
  var low = route[0].from, high = route[0].from
  for stroke in route {
    low = Point { x: min(low.x, stroke.to.x), y: min(low.y, stroke.to.y) }
    high = Point { x: max(high.x, stroke.to.x), y: max(high.y, stroke.to.y) }
  }

  size = high.vector() - low.vector()
  scale = panel_size / max(size.x, size.y)
  View { origin: low, scale, indent: (panel_size - size.x * scale) / 2.0, height: size.y * scale }
}

fn View.place(self, point: Point) -> Text {
  offset = (point.vector() - @origin.vector()).scale(@scale)
  "{(@indent + offset.x).to_fixed(1)} {offset.y.to_fixed(1)}"
}

// Thread is drawn to scale, at 0.3 mm, unless that would be too faint or too heavy to read.
fn View.thread_width(self) -> F64 { (300.0 * @scale).clamp(0.6, 2.0) }

fn panel(title: Str, route: [Stroke], view: View, left: F64) -> Html {
  cuts = route.count(stroke => stroke.purpose is :jump)
  thread = view.thread_width()
  layers = Layer.all.map(layer => path(layer, path_data(route, layer, view), thread * layer.width))

  // A line of no length with round ends is a dot, which marks where the needle goes down.
  holes = route.map(stroke => "M{view.place(stroke.to)}h0").join("")
  needle = path(:sewing, "M{view.place(route[0].from)}h0{holes}", thread * 1.8)

  """
    <text x="{left}" y="{margin}" font-weight="bold">{title}: {cuts.with_noun("cut", "cuts")}</text>
    <g transform="translate({left} {margin + heading_height})">
    {layers}{needle}</g>
    """
}

fn path_data(route: [Stroke], layer: Layer, view: View) -> Text {
  var commands = "", pen: Point? = none
  for stroke in route {
    if layer_of(stroke.purpose) != layer { continue }
    if pen != stroke.from { commands += "M{view.place(stroke.from)}" }
    commands += "L{view.place(stroke.to)}"
    pen = stroke.to
  }

  commands
}

fn path(layer: Layer, commands: Str, width: F64) -> Html {
  """
    <path fill="none" stroke="{layer.color}" stroke-width="{width.to_fixed(2)}" stroke-dasharray="{layer.dashes}" stroke-linecap="round" stroke-linejoin="round" d="{commands}"/>

    """
}

fn legend(y: F64) -> List<Html> {
  var entries = List<Html>()
  for index, layer in Layer.all {
    x = margin + 180.0 * F64(index)
    entries.push(path(layer, "M{x} {y}h30", 2.0 * layer.width))
    entries.push("<text x='{x + 42.0}' y='{y + 5.0}'>{layer.label}</text>\n")
  }

  entries
}
