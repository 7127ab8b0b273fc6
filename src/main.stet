// stitch-router DESIGN FOLDER [--stitch-length MM] [--dst FILE --hoop WxH [--shortest-stitch MM]]
import cli
import file_details
import io
import system
import ./comparison { Comparison }
import ./design { Drawn }
import ./dst
import ./geometry { Millimetres }
import ./hoop { HoopSize }
import ./machine_route { MachineRoute }
import ./machine_rules
import ./old_router { OldRouter, StitchLength }
import ./outline { Outline }
import ./preview
import ./route { Route }
import ./route_rules
import ./sampling
import ./sampling_rules
import ./shape { ShortestStitch }
import ./stitch_list
import ./strokes { Stroke }

// So the claims on `run` cover all that the program saves.
claim never uses files except [files.read, run]

// Routes a line embroidery design with few thread cuts, and writes stitches.csv, preview.svg and
// comparison.txt to FOLDER.
data Options {
  design: cli.File,
  folder: cli.File,
  stitch_length: StitchMillimetres = 2.5,  // the longest stitch, in millimetres
  dst: cli.File?,  // also write a Tajima DST file that's ready to sew
  hoop: HoopSize?,  // the hoop's width and height for that file, in millimetres
  // leave out that file's places that are under this many millimetres from the
  // last one kept, unless it would then stray over 0.5 mm from the stitch list:
  // 0.3 to 2, in whole tenths (0.3 by default)
  shortest_stitch: ShortestMillimetres?,
}
  where (dst is none) == (hoop is none), "give both --dst and --hoop, or neither",
    shortest_stitch is none or dst is not none, "--shortest-stitch needs --dst and --hoop"

type StitchMillimetres = Millimetres where 0.1 <= it <= 12, "has to be from 0.1 to 12"
type ShortestMillimetres = Decimal(1) where 0.3 <= it <= 2, "has to be from 0.3 to 2"

Options is cli.Cli {
  design as "DESIGN",
  folder as "FOLDER",
  stitch_length as "--stitch-length MM",
  dst as "--dst FILE",
  hoop as "--hoop WxH",
  shortest_stitch as "--shortest-stitch MM"
}

table Trouble  | exit_code: u8 {
  bad_design   | 1
  cannot_start | 2
  cannot_write | 3
  failed_check | 4
}

data Failure { trouble: Trouble, message: Text }

fn failure_at(line: Size, trouble: Trouble, message: Str) -> Failure {
  Failure { trouble, message: "line {line}: {message}" }
}

// The three files that every run saves in its folder, in the order that it saves them.
table OutputFile | file_name: Str {
  stitch_list    | "stitches.csv"
  preview        | "preview.svg"
  comparison     | "comparison.txt"
}

data Output {
  route: List<Stroke>,
  stitch_list: Text,
  preview: Text,
  comparison: Text,
  summary: Text,
}

fn Output.contents(self, file: OutputFile) -> Str {
  match file {
    :stitch_list => @stitch_list
    :preview => @preview
    :comparison => @comparison
  }
}

// The claims spell out each file's name and contents, so that they'd catch a slip in the code's.
spec fn named_files(output: Output) -> [(Str, Str)] {
  [
    ("stitches.csv", output.stitch_list),
    ("preview.svg", output.preview),
    ("comparison.txt", output.comparison),
  ]
}

data MachineFile { summary: Text, bytes: List<u8> }

fn read_design(file: Path) -> List<Drawn> {
  claim if succeeds {
    any io.read_text(from, _) returned text {
      from == file and design.parse(text) returns drawn and drawn == result
    }
  }

  text = io.read_text(file) catch e { fail Failure { trouble: :cannot_start, message: "{e}" } }

  drawing = design.parse(text) catch e { fail failure_at(e.line, :bad_design, e.mistake.message) }
  if drawing.is_empty() {
    fail Failure { trouble: :bad_design, message: "the design has no outlines" }
  }

  drawing
}

fn route_design(drawing: [Drawn], stitch_length: StitchLength) -> Output {
  claim if succeeds {
    sampling.sample returned _ and Route.plan returned _ and Comparison.of returned _
  }

  // The stitch list is that of a Route, whose stitches follow the drawing.
  claim if succeeds {
    last strokes.of_new(checked) returned listed
      and result.stitch_list == stitch_list.listing(listed, drawing)
      and result.route == listed
      and strokes.pass_on(listed, checked)
      and sampling_rules.follow_the_drawing(checked.segments, drawing.map(drawn => drawn.outline))
      and route_rules.has_no_long_stitch(checked.moves, stitch_length)
  }

  // Its lengths agree with the old route for the same drawing.
  claim before OldRouter.route(given, length) {
    given == drawing.map(drawn => drawn.outline) and length == stitch_length
  }

  claim before strokes.of_old(old_moves) {
    last OldRouter.route returned answer and answer == old_moves
  }

  claim if succeeds {
    last strokes.of_new(checked) returned listed
      and last strokes.of_old returned old_strokes
      and comparison.agree(old_strokes, listed, checked.count_splits(drawing.size))
  }

  outlines = drawing.map(drawn => drawn.outline)
  segments = sampling.sample(outlines, stitch_length) catch e {
    trouble: Trouble = if e.fault is :too_small { :bad_design } else { :failed_check }
    fail failure_at(drawing[e.outline].line, trouble, e.fault.message)
  }

  old_route = route_the_old_way(outlines, stitch_length)
  planned = Route.plan(segments)
  proof route_rules.short_segments_make_short_stitches(
    planned.moves, planned.segments, stitch_length,
  )
  new_route = strokes.of_new(planned)
  compared = Comparison.of(old_route, new_route, planned.count_splits(outlines.size)) catch e {
    message = "the old and new routes put different lengths of thread on this outline"
    fail failure_at(drawing[e.outline].line, :failed_check, message)
  }

  Output {
    summary: compared.summary(),
    stitch_list: stitch_list.csv(new_route, drawing),
    preview: preview.svg(old_route, new_route),
    comparison: compared.report(drawing),
    route: new_route,
  }
}

fn route_the_old_way(outlines: [Outline], stitch_length: StitchLength) -> List<Stroke> {
  moves = OldRouter.route(outlines, stitch_length)
  if moves.any(move => move.outline >= outlines.size) {
    message = "the old route sews an outline that isn't in the design"
    fail Failure { trouble: :failed_check, message }
  }

  strokes.of_old(moves)
}

fn make_machine_file(
  route: [Stroke],
  drawing: [Drawn],
  size: HoopSize,
  shortest: ShortestStitch,
  file: Path,
) -> MachineFile {
  claim if succeeds {
    last MachineRoute.plan(given, _, _, least) returned sewn
      and given == route
      and least == shortest
      and dst.reads_back(result.bytes, sewn)
      and result.summary == sewn.summary()
      and (sewn.short_count > 0 or machine_route.are_spaced_between_locks(sewn.steps, shortest))
      and every step in sewn.steps {
        machine_rules.is_in_hoop(step.to, sewn.bounds.centre(), size)
      }
  }

  planned = MachineRoute.plan(route, size, dst.max_steps, shortest) catch refusal {
    fail match refusal {
      :too_small(outline) => {
        failure_at(
          drawing[outline].line,
          :bad_design,
          "this shape is too small for a machine to sew",
        )
      }
      :too_large(bounds) => Failure {
        trouble: :bad_design,
        message: "the design is {bounds.size_text()}, which doesn't fit a {size} hoop",
      }
      :too_many_steps => Failure {
        trouble: :bad_design,
        message: "the design needs more than the 9,999,999 records that a DST file can hold",
      }
    }
  }

  // A path with no name, such as "..", is a folder, so saving it will fail.
  MachineFile { summary: planned.summary(), bytes: dst.encode(planned, file.name()?.bytes else []) }
}

fn place_of(name: Str, options: Options) -> Path { "{options.folder.path()}/{name}" }

fn check_machine_path(options: Options) {
  file = options.dst?.path() else return
  if would_replace(file, options.design.path()) {
    fail Failure { trouble: :cannot_start, message: "the machine file would replace the design" }
  }

  for output_file in OutputFile.all {
    name = output_file.file_name
    if would_replace(file, place_of(name, options)) {
      fail Failure { trouble: :cannot_start, message: "the machine file would replace {name}" }
    }
  }

  check_replaceable(file) catch io.Error(_) {}  // That's reported when the file is to be saved.
}

fn check_replaceable(file: Path) {
  if not may_replace(file) {
    message = "\"{file.display()}\" isn't a machine file, so it won't be replaced"
    fail Failure { trouble: :cannot_start, message }
  }
}

// Whether saving a machine file here would lose nothing but an earlier one.
fn may_replace(file: Path) -> Bool {
  claim never uses files except [files.read]
  claim if succeeds {
    any io.stat(path) returned found {
      path == file and every contents: List<u8> {
        if found?.kind == :file and io.holds(file.display(), contents) {
          result == (contents.is_empty() or contents.starts_with("LA:"))
        }
      }
    }
  }

  if io.stat(file)?.kind != :file { return true }

  {
    existing = io.open(file)
    existing.size() == 0 or (existing.read_exact(0, 3) is some(start) and start == "LA:".bytes)
  } catch e {
    fail Failure { trouble: :cannot_start, message: "{e}" }
  }
}

// Neither has to exist yet. A path that can't be followed is reported when it's read or written.
fn would_replace(file: Path, other: Path) -> Bool {
  {
    if io.is_same_file(file, other) { return true }
    target = file_details.resolve_link(file)
    io.is_within(target, other) and io.is_within(other, target)
  } catch io.Error(_) {
    false
  }
}

fn write(output: Output, machine_file: MachineFile?, options: Options) {
  claim if succeeds {
    every (name, contents) in named_files(output) {
      any io.save(path, saved, _) returned _ {
        path == place_of(name, options) and saved == contents.bytes
      }
    }
  }

  io.make_folders(options.folder.path())
  check_machine_path(options)  // A path such as FOLDER/../DESIGN may have led nowhere until now.
  for file in OutputFile.all {
    name = file.file_name
    if io.is_same_file(options.design.path(), place_of(name, options)) {
      fail Failure { trouble: :cannot_start, message: "writing {name} would replace the design" }
    }
  }

  for file in OutputFile.all {
    io.save(place_of(file.file_name, options), output.contents(file))
  }

  if options.dst is some(file) and machine_file is some(made) {
    // On a disk that ignores case, two names only turn out to be one file once it exists.
    check_machine_path(options)
    check_replaceable(file.path())  // This time, a path that can't be looked at stops the run.
    io.save(file.path(), made.bytes)
  }

  leftovers = name_leftovers(options)
  io.with_stdout(add => add(output.summary + (machine_file?.summary else "") + leftovers))
}

// A line for each machine file in the folder that this run didn't write.
fn name_leftovers(options: Options) -> Text {
  var written = OutputFile.all.map(file => place_of(file.file_name, options))
  if options.dst is some(file) { written.push(file.path()) }

  io.list_names(options.folder.path())
    .filter(name => name.lower_ascii().ends_with(".dst"))
    .filter(name => is_another_file(place_of(name, options), written))
    .sorted_by(name => system.raw_name_bytes(name))
    .map(name => "Not from this run: {system.unquoted_line(name).unquoted()}\n")
    .join("")
}

fn is_another_file(path: Path, written: [Path]) -> Bool {
  {
    kind = io.stat(path)?.kind else return false
    kind != :folder and not written.any(file => io.is_same_file(file, path))
  } catch io.Error(_) {
    true  // A link that leads out of the folder can't be followed here, but a machine may sew it.
  }
}

fn run(options: Options) {
  // Nothing is saved but the files that passed every check, each under its own name, for this
  // design, this stitch length, this hoop and this shortest stitch.
  claim before io.save(path, saved) {
    any read_design(file) returned drawing {
      any route_design(routed, stitch_length) returned output {
        file == options.design.path()
          and routed == drawing
          and stitch_length == options.stitch_length.units
          and (any (name, contents) in named_files(output) {
            path == place_of(name, options) and saved == contents.bytes
          }
            or any make_machine_file(listed, _, size, shortest, _) returned made {
              listed == output.route
                and options.hoop == size
                and shortest == (options.shortest_stitch?.units else 3)
                and options.dst?.path() == path
                and saved == made.bytes
            })
      }
    }
  }

  // Apart from the three files in the folder, nothing is saved over a file of the user's.
  claim before io.save(path, _) {
    any name in ["stitches.csv", "preview.svg", "comparison.txt"] {
      path == place_of(name, options)
    } or last may_replace(checked) returned true and checked == path
  }

  claim never uses files except [files.read, io.make_folders, io.save]
  claim if succeeds {
    last route_design returned made and write(made, _, options) returned _
  }

  claim if succeeds and options.dst is some(file) {
    any io.save(path, _, _) returned _ { path == file.path() }
  }

  check_machine_path(options)
  drawing = read_design(options.design.path())
  output = route_design(drawing, options.stitch_length.units)
  machine_file = if options.dst is some(file) and options.hoop is some(size) {
    shortest = options.shortest_stitch?.units else shape.least_stitch
    make_machine_file(output.route, drawing, size, shortest, file.path())
  } else {
    none
  }

  write(output, machine_file, options) catch io.Error(e) {
    fail Failure { trouble: :cannot_write, message: "{e}" }
  }
}

fn main() -> u8 {
  options = cli.read<Options>("stitch-router") catch e { return cli.report(e) }
  run(options) catch e {
    return io.report(e.trouble.exit_code, "stitch-router: {system.unquoted_line(e.message)}")
  }

  0
}
