import unicode
import ./sketch { circle, curves, lines }

test "each kind of outline is read, with the number of its line" {
  text = """
    # A comment, and then a blank line.

    line 0,0 1.5,-2  # Another comment.
    polygon 0,0 1,0 0,1
    circle 5,6 0.25
    curve 0,0 1,1 2,1 3,0
    """

  expect parse(text) == [
    Drawn { line: 3, outline: lines([(0, 0), (1500, -2000)]) },
    Drawn { line: 4, outline: lines([(0, 0), (1000, 0), (0, 1000), (0, 0)]) },
    Drawn { line: 5, outline: circle(5000, 6000, 250) },
    Drawn { line: 6, outline: curves([(0, 0), (1000, 1000), (2000, 1000), (3000, 0)]) },
  ]
}

expect parse("").is_empty()
expect parse("\u{feff}line\t0,0 1,0\r\n")[0].outline == lines([(0, 0), (1000, 0)])

expect parse("line 0.00049,0.00051 -10000,1e4")[0].outline
  == lines([(0, 1), (-10_000_000, 10_000_000)])

test "a comment stops at any kind of line end" {
  end = each("\n", "\r\n", "\r")
  expect parse("line 0,0 9,0  # A bar.{end}{end}circle 5,6 1{end}") == [
    Drawn { line: 1, outline: lines([(0, 0), (9000, 0)]) },
    Drawn { line: 3, outline: circle(5000, 6000, 1000) },
  ]
}

test "a comment doesn't hide an outline that an editor shows on the next line" {
  expect parse("line 0,0 9,0  # A bar.\u{2028}circle 5,6 1") fails BadLine { line: 1, .. }
}

// By Unicode's own tables, all white space starts a new line, apart from a tab and the spaces (Zs).
test "whatever character is in a comment, just the outlines that she sees are read" {
  for code in 0..=0xffff {
    character = Char.of(u32(code)) else continue
    text = "line 0,0 9,0  # A bar.{character}circle 5,6 1"
    is_break = unicode.trim("{character}").is_empty()
      and character != '\t'
      and unicode.category(character).label != "Zs"

    // Editors disagree about the rarer breaks, so a design with one may be refused.
    drawing = parse(text) catch _ {
      expect is_break
      continue
    }

    expect drawing.size == if is_break { 2 } else { 1 }
  }
}

test "every point is read exactly, anywhere on the fabric" (
  start: Point,
  bends: [[Point; 3]],
  last: [Point; 3],
) {
  var points: List<Point> = [start]
  for bend in bends + [last] { points.extend(bend) }

  words = points.map(it => "{geometry.millimetres(it.x)},{geometry.millimetres(it.y)}").join(" ")
  expect parse("line {words}\npolygon {words}\ncurve {words}").map(drawn => drawn.outline)
    == [:lines(points), :lines(points + [start]), :curves(points)]
}

test "a mistake is reported with its line" {
  (text, mistake) = each(
    ("square 0,0", Mistake.unknown_kind),
    ("line 0,0 1", Mistake.not_a_point),
    ("line 0,0 1,2,3", Mistake.not_a_point),
    ("line 0,0 nan,0", Mistake.not_a_point),
    ("line 0,0 10000.001,0", Mistake.too_far),
    ("line 0,0 0,-1e300", Mistake.too_far),
    ("circle 9999,0 2", Mistake.too_far),
    ("line 0,0", Mistake.short_line),
    ("polygon 0,0 1,1", Mistake.short_polygon),
    ("circle 0,0", Mistake.incomplete_circle),
    ("circle 0,0 0", Mistake.incomplete_circle),
    ("circle 0,0 wide", Mistake.incomplete_circle),
    ("curve 0,0 1,1 2,2 3,3 4,4", Mistake.incomplete_curve),
  )

  expect parse("line 0,0 1,1\n{text}") fails BadLine { line: 2, mistake }
}

test "a damaged design is read or refused, with no panic" (position: u16, new_byte: u8?) {
  var bytes = copy "line 0,0 1.5,2\npolygon 0,0 1,0 0,1\ncircle 5,6 7\ncurve 0,0 1,1 2,1 3,0".bytes
  index = Int(position) % bytes.size
  if new_byte is some(byte) { bytes[index] = byte } else { bytes.truncate(index) }
  _ = parse(bytes.utf8_lossy()) catch _ {}
}
