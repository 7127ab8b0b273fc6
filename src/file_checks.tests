import server/scenarios {
  CommandResult, main_host, read_file, read_file_bytes, run_command, write_file,
}
import ./command { design_text, has_written_nothing, refusal, three_files, with_tool }
import ./machine

test "trouble with files is reported, and the design is never overwritten" with scenarios {
  with_tool(() => {
    expect run_command("x out") == refusal(2, "\"x\": no such file or folder")
    expect run_command("design design").exit_code == 3

    write_file("comparison.txt", design_text)
    expect run_command("comparison.txt .")
      == refusal(2, "writing comparison.txt would replace the design")
    expect read_file("comparison.txt") == design_text and read_file("stitches.csv") is none

    write_file("out/comparison.txt", design_text)
    expect run_command("out/comparison.txt out")
      == refusal(2, "writing comparison.txt would replace the design")
  })
}

test "the machine file can't be another file of the run, which is checked first" with scenarios {
  (file, replaced) = each(
    ("design", "the design"),
    ("./design", "the design"),
    ("out/stitches.csv", "stitches.csv"),
    ("./out//preview.svg", "preview.svg"),
    ("out/./comparison.txt", "comparison.txt"),
  )

  with_tool(() => {
    write_file("design", each("line 0,0 20,0\n", "circle 0,0 0.1\n", "line 0,0 200,0\n"))
    expect run_command("design out --dst {file} --hoop 100x100")
      == refusal(2, "the machine file would replace {replaced}")
    expect has_written_nothing()
  })
}

fn not_a_machine_file(file: Str) -> CommandResult {
  refusal(2, "\"{file}\" isn't a machine file, so it won't be replaced")
}

test "the machine file doesn't replace another design" with scenarios {
  with_tool(() => {
    write_file("rose.txt", "line 0,0 20,0\n")
    write_file("tulip.txt", "line 0,0 0,30\n")
    outcome = run_command("rose.txt out --dst tulip.txt --hoop 100x100")
    expect read_file("tulip.txt") == "line 0,0 0,30\n"
    expect outcome == not_a_machine_file("tulip.txt") and has_written_nothing()
  })
}

test "a FILE that holds something else is refused before a mistake in the design" with scenarios {
  with_tool(() => {
    write_file("design", "line 0,0\n")
    write_file("notes.txt", "Buy blue thread.\n")
    expect run_command("design out --dst notes.txt --hoop 100x100")
      == not_a_machine_file("notes.txt")
  })
}

type Opening = Int where 0 <= it <= 3

// The file starts with some or all of a machine file's first three bytes.
test "a file is replaced just if it's empty or a machine file" (opening: Opening, rest: List<u8>)
    with scenarios {
  held = concat(["LA:".first_bytes(opening), rest])
  (file, spelled) = each(("x.dst", "x.dst"), ("out/notes", "./out//notes"), ("x", "out/../x"))
  with_tool(() => {
    write_file(file, held)
    outcome = run_command("design out --dst {spelled} --hoop 100x100")
    if held.is_empty() or held.starts_with("LA:") {
      expect outcome.exit_code == 0
      expect read_file_bytes(file) is some(made) and machine.threads(machine.follow(made)).size == 2
    } else {
      expect read_file_bytes(file) == held and outcome == not_a_machine_file(spelled)
      expect three_files.all(name => read_file(name) is none)
    }
  })
}

test "a file that only resembles a machine file is kept" with scenarios {
  held = each("L", "LA", "la:x", "LA x", " LA:x", "\nLA:x", "\u{feff}LA:x", "\n", "\u{0}")
  with_tool(() => {
    write_file("x.dst", held)
    expect run_command("design out --dst x.dst --hoop 100x100") == not_a_machine_file("x.dst")
    expect read_file("x.dst") == held and has_written_nothing()
  })
}

test "another design at FILE is kept whichever of the run's calls to the disk fails"
    with scenarios {
  with_tool(() => {
    write_file("tulip.txt", "line 0,0 0,30\n")
    call = each(0..40)
    main_host().edit_disk(disk => { disk.failing_calls = [call] })
    expect run_command("design out --dst tulip.txt --hoop 100x100").exit_code == 2
    expect read_file("tulip.txt") == "line 0,0 0,30\n"
  })
}

test "a machine file that can't be written exits with 3, after the other files" with scenarios {
  file = each("missing/x.dst", "design/x.dst", "out/stitches.csv/x.dst", "out", "out/..", ".")
  with_tool(() => {
    outcome = run_command("design out --dst {file} --hoop 100x100")
    expect outcome.exit_code == 3 and outcome.stdout == "" and outcome.stderr.contains(file)
    expect three_files.all(name => read_file(name) is not none)
  })
}
