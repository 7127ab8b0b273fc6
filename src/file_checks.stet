// Keeps a run from replacing a file that the embroiderer would miss. These are refused with exit
// code 2, in this order:
//
// 1. A FILE that's the design or one of the output files.
// 2. A FILE that holds anything but an earlier machine file, or can't be read and so might.
// 3. An output file that's the design.
import file_details
import io
import ./failure { Failure }
import ./options { Options }
import ./routing { OutputFile }

// Where a path leads can change as the run makes its folder and files, so FILE is checked at every
// stage. A FILE that can't even be looked at is one that can't be written. That has exit code 3,
// and waits for the last stage, so the output files are still saved.
pub table Stage       | checks_output_files: Bool | must_look_at_file: Bool {
  // A wrong FILE is reported ahead of any mistake in the design, and before anything is written.
  before_reading      | false                     | false

  // A path such as FOLDER/../DESIGN leads nowhere until the folder is made.
  before_output_files | true                      | false

  // On a disk that ignores case, two names only turn out to be one file once it exists.
  before_machine_file | false                     | true
}

pub fn check(stage: Stage, options: Options) {
  claim if succeeds and stage is :before_machine_file and options.dst is some(file) {
    last may_replace(checked) returned true and checked == file.path()
  }

  if options.dst is some(file) {
    refuse_a_file_of_the_run(file.path(), options)
    refuse_other_contents(file.path(), stage)
  }

  if stage.checks_output_files { refuse_output_over_design(options) }
}

fn refused(message: Str) -> Failure { Failure { trouble: :cannot_start, message } }

fn refuse_a_file_of_the_run(file: Path, options: Options) {
  if would_replace(file, options.design.path()) {
    fail refused("the machine file would replace the design")
  }

  for output in OutputFile.all {
    if would_replace(file, options.in_folder(output.file_name)) {
      fail refused("the machine file would replace {output.file_name}")
    }
  }
}

fn refuse_other_contents(file: Path, stage: Stage) {
  is_replaceable = may_replace(file) catch io.Error(e) {
    if stage.must_look_at_file { fail failure.cannot_write(e) }
    return
  }

  if not is_replaceable {
    fail refused("\"{file.display()}\" isn't a machine file, so it won't be replaced")
  }
}

// This needs less than `would_replace`, since the design has been read, and so exists. And as the
// output files are about to be saved, one that can't be looked at stops the run now.
fn refuse_output_over_design(options: Options) {
  for output in OutputFile.all {
    path = options.in_folder(output.file_name)
    is_design = io.is_same_file(options.design.path(), path) catch e {
      fail failure.cannot_write(e)
    }

    if is_design {
      fail refused("writing {output.file_name} would replace the design")
    }
  }
}

// Neither has to exist yet. A path that can't be followed is reported when it's read or written.
fn would_replace(file: Path, other: Path) -> Bool {
  {
    if io.is_same_file(file, other) { return true }
    target = file_details.resolve_link(file)
    io.is_within(target, other) and io.is_within(other, target)
  } catch io.Error(_) {
    false
  }
}

// Whether saving a machine file here would lose nothing but an earlier one.
fn may_replace(file: Path) -> Bool {
  claim never uses files except [files.read]
  claim if succeeds {
    any io.stat(path) returned found {
      path == file and every contents: List<u8> {
        if found?.kind == :file and io.holds(file.display(), contents) {
          result == (contents.is_empty() or contents.starts_with("LA:"))
        }
      }
    }
  }

  if io.stat(file)?.kind != :file { return true }

  {
    existing = io.open(file)
    existing.size() == 0 or (existing.read_exact(0, 3) is some(start) and start == "LA:".bytes)
  } catch e {
    fail refused("{e}")
  }
}
