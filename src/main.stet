// stitch-router DESIGN FOLDER [--stitch-length MM] [--dst FILE --hoop WxH [--shortest-stitch MM]]
import cli
import file_details
import io
import system
import ./design { Drawn }
import ./failure { Failure, failure_at }
import ./machine_file { MachineFile }
import ./options { Options }
import ./routing { Output, OutputFile }
import ./shape

// So the claims on `run` cover all that the program saves.
claim never uses files except [files.read, run]

// The claims spell out each file's name and contents, so that they'd catch a slip in the code's.
spec fn named_files(output: Output) -> [(Str, Str)] {
  [
    ("stitches.csv", output.stitch_list),
    ("preview.svg", output.preview),
    ("comparison.txt", output.comparison),
  ]
}

fn read_design(file: Path) -> List<Drawn> {
  claim if succeeds {
    any io.read_text(from, _) returned text {
      from == file and design.parse(text) returns drawn and drawn == result
    }
  }

  text = io.read_text(file) catch e { fail Failure { trouble: :cannot_start, message: "{e}" } }

  drawing = design.parse(text) catch e { fail failure_at(e.line, :bad_design, e.mistake.message) }
  if drawing.is_empty() {
    fail Failure { trouble: :bad_design, message: "the design has no outlines" }
  }

  drawing
}

fn place_of(name: Str, options: Options) -> Path { "{options.folder.path()}/{name}" }

fn check_machine_path(options: Options) {
  file = options.dst?.path() else return
  if would_replace(file, options.design.path()) {
    fail Failure { trouble: :cannot_start, message: "the machine file would replace the design" }
  }

  for output_file in OutputFile.all {
    name = output_file.file_name
    if would_replace(file, place_of(name, options)) {
      fail Failure { trouble: :cannot_start, message: "the machine file would replace {name}" }
    }
  }

  check_replaceable(file) catch io.Error(_) {}  // That's reported when the file is to be saved.
}

fn check_replaceable(file: Path) {
  if not may_replace(file) {
    message = "\"{file.display()}\" isn't a machine file, so it won't be replaced"
    fail Failure { trouble: :cannot_start, message }
  }
}

// Whether saving a machine file here would lose nothing but an earlier one.
fn may_replace(file: Path) -> Bool {
  claim never uses files except [files.read]
  claim if succeeds {
    any io.stat(path) returned found {
      path == file and every contents: List<u8> {
        if found?.kind == :file and io.holds(file.display(), contents) {
          result == (contents.is_empty() or contents.starts_with("LA:"))
        }
      }
    }
  }

  if io.stat(file)?.kind != :file { return true }

  {
    existing = io.open(file)
    existing.size() == 0 or (existing.read_exact(0, 3) is some(start) and start == "LA:".bytes)
  } catch e {
    fail Failure { trouble: :cannot_start, message: "{e}" }
  }
}

// Neither has to exist yet. A path that can't be followed is reported when it's read or written.
fn would_replace(file: Path, other: Path) -> Bool {
  {
    if io.is_same_file(file, other) { return true }
    target = file_details.resolve_link(file)
    io.is_within(target, other) and io.is_within(other, target)
  } catch io.Error(_) {
    false
  }
}

fn write(output: Output, machine_file: MachineFile?, options: Options) {
  claim if succeeds {
    every (name, contents) in named_files(output) {
      any io.save(path, saved, _) returned _ {
        path == place_of(name, options) and saved == contents.bytes
      }
    }
  }

  io.make_folders(options.folder.path())
  check_machine_path(options)  // A path such as FOLDER/../DESIGN may have led nowhere until now.
  for file in OutputFile.all {
    name = file.file_name
    if io.is_same_file(options.design.path(), place_of(name, options)) {
      fail Failure { trouble: :cannot_start, message: "writing {name} would replace the design" }
    }
  }

  for file in OutputFile.all {
    io.save(place_of(file.file_name, options), output.contents(file))
  }

  if options.dst is some(file) and machine_file is some(made) {
    // On a disk that ignores case, two names only turn out to be one file once it exists.
    check_machine_path(options)
    check_replaceable(file.path())  // This time, a path that can't be looked at stops the run.
    io.save(file.path(), made.bytes)
  }

  leftovers = name_leftovers(options)
  io.with_stdout(add => add(output.summary + (machine_file?.summary else "") + leftovers))
}

// A line for each machine file in the folder that this run didn't write.
fn name_leftovers(options: Options) -> Text {
  var written = OutputFile.all.map(file => place_of(file.file_name, options))
  if options.dst is some(file) { written.push(file.path()) }

  io.list_names(options.folder.path())
    .filter(name => name.lower_ascii().ends_with(".dst"))
    .filter(name => is_another_file(place_of(name, options), written))
    .sorted_by(name => system.raw_name_bytes(name))
    .map(name => "Not from this run: {system.unquoted_line(name).unquoted()}\n")
    .join("")
}

fn is_another_file(path: Path, written: [Path]) -> Bool {
  {
    kind = io.stat(path)?.kind else return false
    kind != :folder and not written.any(file => io.is_same_file(file, path))
  } catch io.Error(_) {
    true  // A link that leads out of the folder can't be followed here, but a machine may sew it.
  }
}

fn run(options: Options) {
  // Nothing is saved but the files that passed every check, each under its own name, for this
  // design, this stitch length, this hoop and this shortest stitch.
  claim before io.save(path, saved) {
    any read_design(file) returned drawing {
      any routing.route_design(routed, stitch_length) returned output {
        file == options.design.path()
          and routed == drawing
          and stitch_length == options.stitch_length.units
          and (any (name, contents) in named_files(output) {
            path == place_of(name, options) and saved == contents.bytes
          }
            or any machine_file.make_machine_file(listed, _, size, shortest, _) returned made {
              listed == output.route
                and options.hoop == size
                and shortest == (options.shortest_stitch?.units else 3)
                and options.dst?.path() == path
                and saved == made.bytes
            })
      }
    }
  }

  // Apart from the three files in the folder, nothing is saved over a file of the user's.
  claim before io.save(path, _) {
    any name in ["stitches.csv", "preview.svg", "comparison.txt"] {
      path == place_of(name, options)
    } or last may_replace(checked) returned true and checked == path
  }

  claim never uses files except [files.read, io.make_folders, io.save]
  claim if succeeds {
    last routing.route_design returned made and write(made, _, options) returned _
  }

  claim if succeeds and options.dst is some(file) {
    any io.save(path, _, _) returned _ { path == file.path() }
  }

  check_machine_path(options)
  drawing = read_design(options.design.path())
  output = routing.route_design(drawing, options.stitch_length.units)
  machine_file = if options.dst is some(file) and options.hoop is some(size) {
    shortest = options.shortest_stitch?.units else shape.least_stitch
    machine_file.make_machine_file(output.route, drawing, size, shortest, file.path())
  } else {
    none
  }

  write(output, machine_file, options) catch io.Error(e) {
    fail Failure { trouble: :cannot_write, message: "{e}" }
  }
}

fn main() -> u8 {
  options = cli.read<Options>("stitch-router") catch e { return cli.report(e) }
  run(options) catch e {
    return io.report(e.trouble.exit_code, "stitch-router: {system.unquoted_line(e.message)}")
  }

  0
}
