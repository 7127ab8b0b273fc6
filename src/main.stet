// stitch-router DESIGN FOLDER [--stitch-length MM]
import cli
import io
import system
import ./comparison { Comparison }
import ./design { Drawn }
import ./geometry { Millimetres }
import ./old_router { OldRouter, StitchLength }
import ./preview
import ./route { Route }
import ./sampling
import ./stitch_list
import ./strokes

// Routes a line embroidery design with few thread cuts, and writes stitches.csv, preview.svg and
// comparison.txt to FOLDER.
data Options {
  design: cli.File,
  folder: cli.File,
  stitch_length: StitchMillimetres = 2.5,  // the longest stitch, in millimetres
}

type StitchMillimetres = Millimetres where 0.1 <= it <= 12, "has to be from 0.1 to 12"

Options is cli.Cli {
  design as "DESIGN", folder as "FOLDER", stitch_length as "--stitch-length MM"
}

table Trouble  | exit_code: u8 {
  bad_design   | 1
  cannot_start | 2
  cannot_write | 3
  failed_check | 4
}

data Failure { trouble: Trouble, message: Text }

fn failure_at(line: Size, trouble: Trouble, message: Str) -> Failure {
  Failure { trouble, message: "line {line}: {message}" }
}

data Output { summary: Text, files: List<(Text, Text)> }

fn read_design(file: Path) -> List<Drawn> {
  text = io.read_text(file) catch e { fail Failure { trouble: :cannot_start, message: "{e}" } }

  drawing = design.parse(text) catch e { fail failure_at(e.line, :bad_design, e.mistake.message) }
  if drawing.is_empty() {
    fail Failure { trouble: :bad_design, message: "the design has no outlines" }
  }

  drawing
}

fn route_design(drawing: [Drawn], stitch_length: StitchLength) -> Output {
  claim if succeeds {
    sampling.sample returned _ and Route.plan returned _ and Comparison.of returned _
  }

  outlines = drawing.map(drawn => drawn.outline)
  segments = sampling.sample(outlines, stitch_length) catch e {
    trouble: Trouble = if e.fault is :too_small { :bad_design } else { :failed_check }
    fail failure_at(drawing[e.outline].line, trouble, e.fault.message)
  }

  old_route = strokes.of_old(OldRouter.route(outlines, stitch_length))
  planned = Route.plan(segments)
  new_route = strokes.of_new(planned)
  compared = Comparison.of(old_route, new_route, planned.count_splits(outlines.size)) catch e {
    message = "the old and new routes put different lengths of thread on this outline"
    fail failure_at(drawing[e.outline].line, :failed_check, message)
  }

  Output {
    summary: compared.summary(),
    files: [
      ("stitches.csv", stitch_list.csv(new_route, drawing)),
      ("preview.svg", preview.svg(old_route, new_route)),
      ("comparison.txt", compared.report(drawing)),
    ],
  }
}

fn write(output: Output, options: Options) {
  folder = options.folder.path()
  io.make_folders(folder)
  for (name, _) in output.files {
    if io.is_same_file(options.design.path(), "{folder}/{name}") {
      fail Failure { trouble: :cannot_start, message: "writing {name} would replace the design" }
    }
  }

  for (name, contents) in output.files { io.save("{folder}/{name}", contents) }
  io.with_stdout(add => add(output.summary))
}

fn run(options: Options) {
  // Nothing is written until every check has passed.
  claim before io.save(_, _) { route_design returned _ }

  output = route_design(read_design(options.design.path()), options.stitch_length.units)
  write(output, options) catch io.Error(e) {
    fail Failure { trouble: :cannot_write, message: "{e}" }
  }
}

fn main() -> u8 {
  options = cli.read<Options>("stitch-router") catch e { return cli.report(e) }
  run(options) catch e {
    return io.report(e.trouble.exit_code, "stitch-router: {system.unquoted_line(e.message)}")
  }

  0
}
