// Makes machine files for made-up designs, and reads them back.
import random
import ./geometry
import ./machine { Record, Thread }
import ./machine_model { Hole, Sewing }
import ./made_up { Doodle, Patch, Row }
import ./old_router { StitchLength }
import ./routing { Output }
import ./sketch

// Reads back the design's machine file, at 0.3 mm and at another shortest stitch.
fn try_machine_file(text: Str, stitch_length: StitchLength, shortest: shape.ShortestStitch) {
  drawing = design.parse(text)
  output = routing.route_design(drawing, stitch_length)
  for setting in [3, shortest] { try_setting(drawing, output, setting) }
}

fn try_setting(drawing: [Drawn], output: Output, shortest: ShortestStitch) {
  rows = made_up.read_rows(output.stitch_list)
  model = machine_model.sew(rows, shortest) catch small {
    return expect_too_small(drawing, output, shortest, small.design_line)
  }

  is_close = machine_model.are_close(model.shapes, rows)
  expect shortest > 3 or not is_close.has(false)

  size = smallest_hoop(model, is_close)
  made = make_machine_file(output.route, drawing, size, shortest, "x")
  path = machine.follow(made.bytes)
  threads = machine.threads(path)
  expect_no_harm(path, rows, size)
  expect_short_stitches_counted(made.summary, threads, shortest)
  expect_same_as_model(made.summary, threads, model, is_close)
}

// That refusal comes ahead of the one for a design that doesn't fit, so any hoop will do.
fn expect_too_small(drawing: [Drawn], output: Output, shortest: ShortestStitch, line: Int) {
  size = HoopSize { width: 10, height: 10 }
  expect make_machine_file(output.route, drawing, size, shortest, "x") fails Failure {
    trouble: :bad_design,
    message: "line {line}: this shape is too small for a machine to sew",
  }
}

// Where the model strays, the machine keeps other places, which may be 2 mm outside its box.
fn smallest_hoop(model: Sewing, is_close: [Bool]) -> HoopSize {
  spare = if is_close.has(false) { 40.0 } else { 0.0 }
  HoopSize { width: side_for(model.width + spare), height: side_for(model.height + spare) }
}

fn side_for(tenths: F64) -> Int {
  max((tenths / 10.0).ceil().to_int() else panic("a design is small"), 10)
}

// The rules that must always hold, judged without the model.
fn expect_no_harm(path: [Record], rows: [Row], size: HoopSize) {
  expect path.all(at => at.x.abs() <= 5 * size.width and at.y.abs() <= 5 * size.height)
  for at in 1..path.size {
    length = F64(path[at].x - path[at - 1].x).hypot(F64(path[at].y - path[at - 1].y))
    expect path[at].is_jump or if path[at - 1].is_jump { length == 0.0 } else { length >= 3.0 }
  }

  threads = machine.threads(path)
  expect threads.size == rows.count(row => row.action == "jump") + 1

  expect not machine_model.are_close(threads.map(thread => holes_of(thread)), rows).has(false)
}

fn expect_short_stitches_counted(summary: Str, threads: [Thread], shortest: ShortestStitch) {
  short_count = threads.sum(thread => thread.count_stitches_under(shortest))
  warning = "Stitches under {shortest / 10}.{shortest % 10} mm: {short_count}\n"
  expect summary.cut('\n').1 == if short_count == 0 { "" } else { warning }
}

// `is_close` says of each shape whether the model's stitches stay near the stitch list. One that
// strays may move the centre, and then the others can only be compared from their own starts.
fn expect_same_as_model(summary: Str, threads: [Thread], model: Sewing, is_close: [Bool]) {
  for run, thread in threads {
    expect not is_close[run] or from_start(holes_of(thread)) == from_start(model.shapes[run])
  }

  if not is_close.has(false) {
    expect threads.map(thread => holes_of(thread)) == model.shapes
    expect threads.map(thread => thread.jump_count) == model.jump_counts()
    expect summary == model.summary()
  }
}

fn holes_of(thread: Thread) -> List<Hole> {
  thread.stitches.map(at => Hole { x: F64(at.x), y: F64(-at.y) })
}

fn from_start(holes: [Hole]) -> List<Hole> {
  holes.map(hole => Hole { x: hole.x - holes[0].x, y: hole.y - holes[0].y })
}

test "a machine sews a made-up design" (
  doodles: List<Doodle>,
  stitch_length: StitchLength,
  shortest: shape.ShortestStitch,
) {
  set_time_limit(120s)
  made = Patch {}.design(doodles) else return
  try_machine_file(made.text, stitch_length, shortest)
}

test "a machine sews designs up to the largest hoop, with the shortest stitches and the longest" {
  set_time_limit(120s)
  (scale, stitch_length) = each((1, 100), (2, 290), (4, 2500), (12, 12_000), (41, 12_000))
  var rng = random.new(scale)
  for index in 0..12 {
    doodles = List.filled_by(2 + rng.below(6), _ => Doodle.random(edit rng))
    center = sketch.point(rng.below(18_000_000) - 9_000_000, rng.below(2000) - 1000)
    made = Patch { center, scale }.design(doodles) else continue
    try_machine_file(made.text, stitch_length, [4, 7, 10, 20][index % 4])
  }
}

test "a machine sews scribbles whose stitches are near every limit, unless they're too small" {
  set_time_limit(120s)
  moves = [0, 50, 149, 200, 250, 700, 1000, 11_950, 12_000]
  var rng = random.new(3)
  for index in 0..300 {
    var text = ""
    for _ in 0..=rng.below(3) {
      var x = 50 * rng.below(2000) - 50_000, y = 50 * rng.below(2000) - 50_000
      text += "line {geometry.millimetres(x - 1)},{geometry.millimetres(y)}"
      for _ in 0..2 + rng.below(8) {
        text += " {geometry.millimetres(x)},{geometry.millimetres(y)}"
        move = moves[rng.below(moves.size)] * (2 * rng.below(2) - 1)
        if rng.below(2) == 0 { x += move } else { y += move }
      }

      text += "\n"
    }

    try_machine_file(text, 12_000, 4 + index % 17)
  }
}
