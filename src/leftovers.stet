// Names the machine files in the output folder that a run didn't write, as they may be stale.
import io
import system
import ./options { Options }
import ./routing { OutputFile }

// A line for each, to end the summary.
pub fn summary(options: Options) -> Text {
  var written = OutputFile.all.map(file => options.in_folder(file.file_name))
  if options.dst is some(file) { written.push(file.path()) }

  io.list_names(options.folder.path())
    .filter(name => name.lower_ascii().ends_with(".dst"))
    .filter(name => is_another_file(options.in_folder(name), written))
    .sorted_by(name => system.raw_name_bytes(name))
    .map(name => "Not from this run: {system.unquoted_line(name).unquoted()}\n")
    .join("")
}

fn is_another_file(path: Path, written: [Path]) -> Bool {
  {
    kind = io.stat(path)?.kind else return false
    kind != :folder and not written.any(file => io.is_same_file(file, path))
  } catch io.Error(_) {
    true  // A link that leads out of the folder can't be followed here, but a machine may sew it.
  }
}
