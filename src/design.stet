// Reads a design file, which has one outline on each line. README.md describes the format.
import ./geometry { Coordinate, Point }
import ./outline { Circle, Corners, CurvePoints, Outline, Radius }

// An outline, and the line of the file that drew it, which is how the embroiderer knows it.
pub data Drawn { line: Size, outline: Outline }

pub table Mistake   | message: Str {
  unknown_kind      | "expected line, polygon, circle or curve"
  not_a_point       | "expected a point in millimetres, such as 12.5,40"
  too_far           | "this reaches more than 10,000 mm from 0,0"
  short_line        | "a line needs at least 2 points"
  short_polygon     | "a polygon needs at least 3 points"
  incomplete_circle | "a circle needs its center, and then a radius above 0"
  incomplete_curve  | "a curve needs its start, and then 2 control points and an end for each bend"
  rare_line_break   | "this comment has an unusual line break in it, so retype that as a new line"
}

pub data BadLine { line: Size, mistake: Mistake }

// The numbers of the lines that have more than a comment.
spec fn drawing_lines(lines: [Str]) -> [Int] {
  last = lines.last() else return []
  earlier = drawing_lines(lines[..lines.size - 1])
  if last.cut('#').0.word_list().is_empty() { earlier } else { earlier + [lines.size] }
}

pub fn parse(text: Str) -> List<Drawn> {
  // No line is skipped, read twice or given another's number.
  claim if succeeds {
    result.map(drawn => Int(drawn.line)) == drawing_lines(with_plain_line_ends(text).lines())
  }

  plain = with_plain_line_ends(text)
  lines = plain.lines()
  var design = List<Drawn>()
  for index, content in lines {
    invariant design.map(drawn => Int(drawn.line)) == drawing_lines(lines[..index])

    line = index + 1
    (before_comment, comment) = content.cut('#')
    if has_rare_line_break(comment else "") { fail BadLine { line, mistake: :rare_line_break } }

    words = before_comment.words().list()
    if words.is_empty() { continue }

    outline = parse_outline(words[0], words[1..]) catch mistake { fail BadLine { line, mistake } }
    design.push(Drawn { line, outline })
  }

  design
}

// A lone CR has to end a line too, or a comment would hide the outlines that follow it.
fn with_plain_line_ends(text: Str) -> Text {
  text.trim_prefix("\u{feff}").replace("\r\n", "\n").replace("\r", "\n")
}

// Some editors start a new line at these and some don't, so there's no telling whether what follows
// one is an outline or more of the comment.
fn has_rare_line_break(comment: Str) -> Bool {
  comment.chars.any(it => it is '\u{b}' | '\u{c}' | '\u{85}' | '\u{2028}' | '\u{2029}')
}

fn parse_outline(kind: Str, words: [Str]) -> Outline {
  match kind {
    "line" => :lines(Corners.of(parse_points(words)) else fail Mistake.short_line)
    "polygon" => {
      corners = parse_points(words)
      if corners.size < 3 { fail Mistake.short_polygon }
      :lines(corners + [corners[0]])
    }
    "circle" => :circle(parse_circle(words))
    "curve" => :curves(CurvePoints.of(parse_points(words)) else fail Mistake.incomplete_curve)
    else => fail Mistake.unknown_kind
  }
}

fn parse_circle(words: [Str]) -> Circle {
  [center_word, radius_word] = words else fail Mistake.incomplete_circle
  center = parse_point(center_word)
  radius = Radius.of(parse_millimetres(radius_word, :incomplete_circle))
    else fail Mistake.incomplete_circle

  if not outline.fits(center, radius) { fail Mistake.too_far }
  Circle { center, radius }
}

fn parse_points(words: [Str]) -> List<Point> { words.map(word => parse_point(word)) }

fn parse_point(word: Str) -> Point {
  (x, some(y)) = word.cut(',') else fail Mistake.not_a_point
  Point { x: parse_millimetres(x, :not_a_point), y: parse_millimetres(y, :not_a_point) }
}

// Rounds to the nearest micrometre, since drawing programs write many more places than that.
fn parse_millimetres(word: Str, if_not_a_number: Mistake) -> Coordinate {
  millimetres = word.to_float() else fail if_not_a_number
  if millimetres.is_nan() { fail if_not_a_number }
  micrometres = (millimetres * 1000.0).round().to_int() else fail Mistake.too_far
  Coordinate.of(micrometres) else fail Mistake.too_far
}
