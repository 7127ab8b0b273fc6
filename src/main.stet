// stitch-router DESIGN FOLDER [--stitch-length MM] [--dst FILE --hoop WxH [--shortest-stitch MM]]
import cli
import io
import system
import ./design { Drawn }
import ./failure { Failure, failure_at }
import ./file_checks
import ./leftovers
import ./machine_file { MachineFile }
import ./options { Options }
import ./routing { Output, OutputFile }
import ./shape

// So the claims on `run` cover all that the program saves.
claim never uses files except [files.read, run]

// This is public so that tests of other modules can run the command.
pub fn main() -> u8 {
  options = cli.read<Options>("stitch-router") catch e { return cli.report(e) }
  run(options) catch e {
    return io.report(e.trouble.exit_code, "stitch-router: {system.unquoted_line(e.message)}")
  }

  0
}

fn run(options: Options) {
  // Nothing is saved but the files that passed every check, each under its own name, for this
  // design, this stitch length, this hoop and this shortest stitch.
  claim before io.save(path, saved) {
    any read_design(file) returned drawing {
      any routing.route_design(routed, stitch_length) returned output {
        file == options.design.path()
          and routed == drawing
          and stitch_length == options.stitch_length.units
          and (any (name, contents) in named_files(output) {
            path == options.in_folder(name) and saved == contents.bytes
          }
            or any machine_file.make_machine_file(listed, _, size, shortest, _) returned made {
              listed == output.route
                and options.hoop == size
                and shortest == (options.shortest_stitch?.units else 3)
                and options.dst?.path() == path
                and saved == made.bytes
            })
      }
    }
  }

  // Apart from the three files in the folder, nothing is saved over a file of the user's.
  claim before io.save(path, _) {
    any name in ["stitches.csv", "preview.svg", "comparison.txt"] {
      path == options.in_folder(name)
    } or last file_checks.may_replace(checked) returned true and checked == path
  }

  claim never uses files except [files.read, io.make_folders, io.save]
  claim if succeeds {
    last routing.route_design returned made and save(made, _, options) returned _
  }

  claim if succeeds and options.dst is some(file) {
    any io.save(path, _, _) returned _ { path == file.path() }
  }

  file_checks.check(:before_reading, options)
  drawing = read_design(options.design.path())
  output = routing.route_design(drawing, options.stitch_length.units)
  machine = if options.dst is some(file) and options.hoop is some(size) {
    shortest = options.shortest_stitch?.units else shape.least_stitch
    machine_file.make_machine_file(output.route, drawing, size, shortest, file.path())
  } else {
    none
  }

  save(output, machine, options) catch io.Error(e) { fail failure.cannot_write(e) }
  print_summary(output, machine, options) catch e { fail failure.cannot_write(e) }
}

// The claims spell out each file's name and contents, so that they'd catch a slip in the code's.
spec fn named_files(output: Output) -> [(Str, Str)] {
  [
    ("stitches.csv", output.stitch_list),
    ("preview.svg", output.preview),
    ("comparison.txt", output.comparison),
  ]
}

fn read_design(file: Path) -> List<Drawn> {
  claim if succeeds {
    any io.read_text(from, _) returned text {
      from == file and design.parse(text) returns drawn and drawn == result
    }
  }

  text = io.read_text(file) catch e { fail Failure { trouble: :cannot_start, message: "{e}" } }

  drawing = design.parse(text) catch e { fail failure_at(e.line, :bad_design, e.mistake.message) }
  if drawing.is_empty() {
    fail Failure { trouble: :bad_design, message: "the design has no outlines" }
  }

  drawing
}

fn save(output: Output, machine: MachineFile?, options: Options) {
  claim if succeeds {
    every (name, contents) in named_files(output) {
      any io.save(path, saved, _) returned _ {
        path == options.in_folder(name) and saved == contents.bytes
      }
    }
  }

  io.make_folders(options.folder.path())
  file_checks.check(:before_output_files, options)
  for file in OutputFile.all {
    io.save(options.in_folder(file.file_name), output.contents(file))
  }

  if options.dst is some(file) and machine is some(made) {
    file_checks.check(:before_machine_file, options)
    io.save(file.path(), made.bytes)
  }
}

fn print_summary(output: Output, machine: MachineFile?, options: Options) {
  summary = output.summary + (machine?.summary else "") + leftovers.summary(options)
  io.with_stdout(add => add(summary))
}
