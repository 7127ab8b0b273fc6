// These tests run the real main on a simulated machine.
import server/scenarios {
  CommandResult, main_host, read_file, read_file_bytes, run_command, write_file,
}
import ./geometry
import ./machine
import ./old_router { OldRouter }

const design_text = """
  # A T whose stem stops just short, and a dash.
  line 0,0 6,0
  line 1,0.2 1,4.2
  line 10,0 10,2
  """

fn with_tool(scene: fn()) {
  scenarios.run(main, autostart: false, files: [("design", design_text)], scene)
}

fn refusal(exit_code: u8, message: Str) -> CommandResult {
  CommandResult { exit_code, stderr: "stitch-router: {message}\n" }
}

test "a design gives a stitch list, a preview and a comparison" with scenarios {
  summary = """
                       Old route      New route
    Cuts                       2              1
    Stitches                   6              8
    Thread in all        26.9 mm        22.5 mm
      on outlines        12.0 mm        12.0 mm
      retracing           0.0 mm         1.0 mm
      links               0.0 mm         0.2 mm
      jumps              14.9 mm         9.3 mm

    Both routes put the same length of thread on every outline.

    """

  stitches = """
    action,x_mm,y_mm,design_line
    start,6.000,0.000,
    sew,4.000,0.000,2
    sew,2.000,0.000,2
    sew,0.000,0.000,2
    retrace,1.000,0.000,2
    link,1.000,0.200,
    sew,1.000,2.200,3
    sew,1.000,4.200,3
    jump,10.000,2.000,
    sew,10.000,0.000,4

    """

  with_tool(() => {
    expect run_command("design out") == CommandResult { stdout: summary }
    expect read_file("out/stitches.csv") == stitches
    expect read_file("out/preview.svg") is some(svg) and svg.contains("New route: 1 cut<")
    expect read_file("out/comparison.txt") is some(report)
      and report.starts_with(summary)
      and report.ends_with("line 4                2.0 mm         2.0 mm\n")
  })
}

test "a gap of 0.3 mm is linked, and one of 0.4 mm is cut" with scenarios {
  summary = """
                       Old route      New route
    Cuts                       2              1
    Stitches                  12             13
    Thread in all        30.7 mm        30.7 mm
      on outlines        30.0 mm        30.0 mm
      retracing           0.0 mm         0.0 mm
      links               0.0 mm         0.3 mm
      jumps               0.7 mm         0.4 mm

    Both routes put the same length of thread on every outline.

    """

  with_tool(() => {
    write_file("design", "line 0,0 10,0\nline 10.3,0 20.3,0\nline 20.7,0 30.7,0\n")
    expect run_command("design out") == CommandResult { stdout: summary }
  })
}

test "outlines that follow on need no cut, and a folder isn't named as a machine file"
    with scenarios {
  summary = """
                       Old route      New route
    Cuts                       0              0
    Stitches                  52             52
    Thread in all       129.0 mm       129.0 mm
      on outlines       129.0 mm       129.0 mm
      retracing           0.0 mm         0.0 mm
      links               0.0 mm         0.0 mm
      jumps               0.0 mm         0.0 mm

    Both routes put the same length of thread on every outline.

    """

  with_tool(() => {
    write_file("design", "polygon 0,0 30,0 30,40  # a sail\rcurve 0,0 -3,0 -6,0 -9,0\r\n")
    write_file("out/old.dst/m.dst", "LA:old\n")
    expect run_command("design out") == CommandResult { stdout: summary }
  })
}

test "a cross is sewn without a cut, by retracing its two shortest arms" with scenarios {
  summary = """
                       Old route      New route
    Cuts                       1              0
    Stitches                  58             66
    Thread in all        88.4 mm        66.0 mm
      on outlines        58.0 mm        58.0 mm
      retracing           0.0 mm         8.0 mm
      links               0.0 mm         0.0 mm
      jumps              30.4 mm         0.0 mm

    Both routes put the same length of thread on every outline.

    """

  with_tool(() => {
    write_file("design", "line -3,0 30,0\nline 0,-5 0,20\n")
    expect run_command("design out --stitch-length 1") == CommandResult { stdout: summary }
  })
}

test "the shortest stitch may be longer than the stitch length" with scenarios {
  summary = """
                       Old route      New route
    Cuts                       0              0
    Stitches                   7              7
    Thread in all         7.0 mm         7.0 mm
      on outlines         7.0 mm         7.0 mm
      retracing           0.0 mm         0.0 mm
      links               0.0 mm         0.0 mm
      jumps               0.0 mm         0.0 mm

    Both routes put the same length of thread on every outline.
    Machine file: 3.0 x 4.0 mm, stitches 13, left out 3
    Stitches under 2.0 mm: 1

    """

  with_tool(() => {
    write_file("design", "line 0,0 3,0 3,4\n")
    expect run_command(
      "design out --stitch-length 1 --dst out/m.dst --hoop 10x10 --shortest-stitch 2"
    ) == CommandResult { stdout: summary }
  })
}

test "the stitch length can be chosen" with scenarios {
  with_tool(() => {
    expect run_command("design out --stitch-length 0.5").stdout
      .contains("Stitches                  24")
    expect run_command("design out --stitch-length {each("0", "12.1", "long")}").exit_code == 2
  })
}

test "a design with a mistake writes nothing" with scenarios {
  (text, message) = each(
    ("line 0,0 1,1\nline 2,2", "line 2: a line needs at least 2 points"),
    ("\nline 0,0 1,1\nline 2,2 2,2", "line 3: this outline is too small to make a stitch"),
    (
      "line 0,0 20,0\n\ncurve 0,0 1,1 2,2\n",
      "line 3: a curve needs its start, and then 2 control points and an end for each bend",
    ),
    ("# Nothing yet.", "the design has no outlines"),
  )

  with_tool(() => {
    write_file("design", text)
    expect run_command("design out") == refusal(1, message)
    expect read_file("out/stitches.csv") is none
  })
}

test "trouble with files is reported, and the design is never overwritten" with scenarios {
  with_tool(() => {
    expect run_command("x out") == refusal(2, "\"x\": no such file or folder")
    expect run_command("design design").exit_code == 3

    write_file("comparison.txt", design_text)
    expect run_command("comparison.txt .")
      == refusal(2, "writing comparison.txt would replace the design")
    expect read_file("comparison.txt") == design_text and read_file("stitches.csv") is none

    write_file("out/comparison.txt", design_text)
    expect run_command("out/comparison.txt out")
      == refusal(2, "writing comparison.txt would replace the design")
  })
}

test "it then exits with 4, and leaves an earlier stitch list alone" with scenarios {
  with_tool(() => {
    expect run_command("design out").exit_code == 0
    earlier = read_file("out/stitches.csv")

    write_file("design", "line 0,0 2,0")
    if each(true, false) {
      OldRouter.sample.answer_next([])
    } else {
      OldRouter.route.answer_next([])
    }

    outcome = run_command("design out")
    expect outcome.exit_code == 4 and outcome.stdout == ""
    expect read_file("out/stitches.csv") == earlier
  })
}

const three_files: List<Text> = ["out/stitches.csv", "out/preview.svg", "out/comparison.txt"]

fn has_written_nothing() -> Bool { main_host().edit_disk(disk => disk.changes_tried) == 0 }

test "a machine file adds a line to the summary, and changes no other file" with scenarios {
  (text, stitch_length, hoop, report, record_count) = each(
    ("line 0,0 20,0\n", "2.5", "100x100", "20.0 x 0.0 mm, stitches 17, left out 0", 20),
    (
      "line 0,0 30,0\nline 5.1,0 5.1,20\nline 90,40 100,40\n",
      "2.5",
      "100x40",
      "100.0 x 40.0 mm, stitches 44, left out 1",
      55,
    ),
    (
      "line 0,0 0.2,0 12.2,0 12.2,5\n",
      "12",
      "100x100",
      "12.2 x 5.0 mm, stitches 12, left out 1",
      15,
    ),
    (
      "line -0.05,0 10.049,0\nline 0,5 0,6\n",
      "0.1",
      "10x10",
      "9.9 x 5.9 mm, stitches 54, left out 75",
      60,
    ),
  )

  with_tool(() => {
    write_file("design", text)
    command = "design out --stitch-length {stitch_length}"
    outcome = run_command("{command} --dst out/design.dst --hoop {hoop}")
    written = three_files.map(name => read_file(name))
    file = read_file_bytes("out/design.dst") else panic("there's no machine file")
    expect file.starts_with("LA:design.dst      \r") and machine.follow(file).size == record_count

    summary = run_command(command).stdout.strip_suffix("Not from this run: design.dst\n")
      else panic("the first run's machine file wasn't named")
    expect outcome == CommandResult { stdout: "{summary}Machine file: {report}\n" }
    expect written == three_files.map(name => read_file(name))
  })
}

test "a design that the machine can't sew writes nothing" with scenarios {
  (text, message) = each(
    (
      "line 0,0 100.05,0 100.05,20\n",
      "the design is 100.1 x 20.0 mm, which doesn't fit a 100x180 hoop",
    ),
    ("line 0,0 0,180.05\n", "the design is 0.0 x 180.1 mm, which doesn't fit a 100x180 hoop"),
    (
      "line 0,0 20,0\n# a dot\ncircle 30,0 0.1\n",
      "line 3: this shape is too small for a machine to sew",
    ),
    (
      "line 0,0 200,0\nline 0.1,9 0.2,9\ncircle 9,9 0.1\nline 0,9 0.1,9\n",
      "line 2: this shape is too small for a machine to sew",
    ),
  )

  with_tool(() => {
    write_file("design", text)
    expect run_command("design out --dst x.dst --hoop 100x180") == refusal(1, message)
    expect has_written_nothing()
  })
}

test "a machine file needs a hoop, and a hoop needs a machine file" with scenarios {
  options = each(
    "--dst x.dst",
    "--hoop 100x100",
    "--dst x.dst --hoop 9x100",
    "--dst x.dst --hoop 100",
    "--dst x.dst --shortest-stitch 1",
    "--hoop 100x100 --shortest-stitch 1",
  )
  with_tool(() => {
    outcome = run_command("design out {options}")
    expect outcome.exit_code == 2 and outcome.stdout == "" and outcome.stderr.contains("--hoop")
    expect has_written_nothing()
  })
}

test "the shortest stitch changes only the machine file and its line" with scenarios {
  (text, stitch_length, hoop, shortest, report) = each(
    ("line 0,0 20,0", "0.1", "100x100", "1", "20.0 x 0.0 mm, stitches 29, left out 180"),
    ("circle 0,0 12", "0.4", "100x100", "1.0", "24.0 x 24.0 mm, stitches 72, left out 126"),
    (
      "line 0,0 0.6,0.8 1.2,1.6 1.5,2 1.8,2.4 7.8,10.4",
      "2.5",
      "100x100",
      "1",
      "7.8 x 10.4 mm, stitches 16, left out 1",
    ),
    (
      "line 0,0 1.5,0 13.5,0 13.5,5",
      "12",
      "100x100",
      "2",
      "13.5 x 5.0 mm, stitches 12, left out 1",
    ),
    (
      "line 0,0 30,0\nline 5.3,0 5.3,20\nline 90,40 100,40",
      "2.5",
      "100x40",
      "0.5",
      "100.0 x 40.0 mm, stitches 44, left out 1",
    ),
    // The end is kept, though it's crowded, or 1.5 mm of the line would go unsewn.
    (
      "line 0,0 21.5,0",
      "0.1",
      "100x100",
      "2",
      "21.5 x 0.0 mm, stitches 20, left out 204\nStitches under 2.0 mm: 1",
    ),
  )

  with_tool(() => {
    write_file("design", text)
    command = "design out --stitch-length {stitch_length}"
    outcome = run_command("{command} --dst x.dst --hoop {hoop} --shortest-stitch {shortest}")
    written = three_files.map(name => read_file(name))
    expect outcome
      == CommandResult { stdout: "{run_command(command).stdout}Machine file: {report}\n" }
    expect written == three_files.map(name => read_file(name))
  })
}

// Rows that are 0.6 mm apart, sewn back and forth.
fn fill(row_count: Size) -> Text {
  "line "
    + List
      .filled_by(row_count, row => {
        y = geometry.millimetres(600 * row)
        if row % 2 == 0 { "0,{y} 30,{y}" } else { "30,{y} 0,{y}" }
      })
      .join(" ")
}

test "stitches under the shortest stitch are counted, after the machine file's line"
    with scenarios {
  (text, shortest, lines) = each(
    (fill(3), "1", ["30.0 x 1.2 mm, stitches 47, left out 0", "Stitches under 1.0 mm: 2"]),
    (fill(100), "1", ["30.0 x 59.4 mm, stitches 1308, left out 0", "Stitches under 1.0 mm: 99"]),
    (fill(3), "0.7", ["30.0 x 1.2 mm, stitches 47, left out 0", "Stitches under 0.7 mm: 2"]),
  )

  with_tool(() => {
    write_file("design", text)
    write_file("out/fill.dst", "LA:old\n")
    expect closing_lines("design out --dst fill.dst --hoop 100x100 --shortest-stitch {shortest}")
      == ["Machine file: {lines[0]}", lines[1], "Not from this run: fill.dst"]
  })
}

test "a lock isn't counted, and nor is a stitch of just that length" with scenarios {
  with_tool(() => {
    write_file("design", "line 0,0 20,0 20,2\n")
    write_file("empty.dst", "")
    expect closing_lines("design out --dst empty.dst --hoop 100x100 --shortest-stitch 2")
      == ["Machine file: 20.0 x 2.0 mm, stitches 18, left out 0"]
  })
}

test "the shortest stitch is 0.3 mm unless it's given" with scenarios {
  with_tool(() => {
    command = "design out --stitch-length 0.1 --dst x.dst --hoop 100x100"
    (outcome, file) = (run_command(command), read_file_bytes("x.dst"))
    expect outcome.exit_code == 0
    expect run_command("{command} --shortest-stitch {each("0.3", "0.30")}") == outcome
    expect read_file_bytes("x.dst") == file
  })
}

test "a shape that the shortest stitch leaves with one place writes nothing" with scenarios {
  with_tool(() => {
    write_file("design", "line 0,0 20,0\n# a speck\nline 30,0 30.3,0\n")
    expect run_command("design out --dst x.dst --hoop 100x100 --shortest-stitch 0.4")
      == refusal(1, "line 3: this shape is too small for a machine to sew")
    expect has_written_nothing()
  })
}

test "a crowded place that has to be kept has to fit the hoop" with scenarios {
  with_tool(() => {
    write_file("design", "line 0,0 10,0 11,0\n")
    expect run_command("design out --dst x.dst --hoop 10x10 --shortest-stitch 2")
      == refusal(1, "the design is 11.0 x 0.0 mm, which doesn't fit a 10x10 hoop")
    expect has_written_nothing()
  })
}

test "a wrong shortest stitch, or one with no machine file, writes nothing" with scenarios {
  options = if each(true, false) {
    "{each("0.2", "2.1", "0", "-1", "0.55", "1.0001", "short", "nan")} --dst x.dst --hoop 100x100"
  } else {
    each("1", "0.3")
  }

  with_tool(() => {
    outcome = run_command("design out --shortest-stitch {options}")
    expect outcome.exit_code == 2 and outcome.stdout == ""
    expect outcome.stderr.contains("--shortest-stitch") and has_written_nothing()
  })
}

test "the help describes the shortest stitch" with scenarios {
  with_tool(() => {
    help = run_command("--help").stdout
    expect help.contains("--shortest-stitch MM") and help.contains("(0.3 by default)")
  })
}

test "the machine file can't be another file of the run, which is checked first" with scenarios {
  (file, replaced) = each(
    ("design", "the design"),
    ("./design", "the design"),
    ("out/stitches.csv", "stitches.csv"),
    ("./out//preview.svg", "preview.svg"),
    ("out/./comparison.txt", "comparison.txt"),
  )

  with_tool(() => {
    write_file("design", each("line 0,0 20,0\n", "circle 0,0 0.1\n", "line 0,0 200,0\n"))
    expect run_command("design out --dst {file} --hoop 100x100")
      == refusal(2, "the machine file would replace {replaced}")
    expect has_written_nothing()
  })
}

fn not_a_machine_file(file: Str) -> CommandResult {
  refusal(2, "\"{file}\" isn't a machine file, so it won't be replaced")
}

test "the machine file doesn't replace another design" with scenarios {
  with_tool(() => {
    write_file("rose.txt", "line 0,0 20,0\n")
    write_file("tulip.txt", "line 0,0 0,30\n")
    outcome = run_command("rose.txt out --dst tulip.txt --hoop 100x100")
    expect read_file("tulip.txt") == "line 0,0 0,30\n"
    expect outcome == not_a_machine_file("tulip.txt") and has_written_nothing()
  })
}

test "a FILE that holds something else is refused before a mistake in the design" with scenarios {
  with_tool(() => {
    write_file("design", "line 0,0\n")
    write_file("notes.txt", "Buy blue thread.\n")
    expect run_command("design out --dst notes.txt --hoop 100x100")
      == not_a_machine_file("notes.txt")
  })
}

type Opening = Int where 0 <= it <= 3

// The file starts with some or all of a machine file's first three bytes.
test "a file is replaced just if it's empty or a machine file" (opening: Opening, rest: List<u8>)
    with scenarios {
  held = concat(["LA:".first_bytes(opening), rest])
  (file, spelled) = each(("x.dst", "x.dst"), ("out/notes", "./out//notes"), ("x", "out/../x"))
  with_tool(() => {
    write_file(file, held)
    outcome = run_command("design out --dst {spelled} --hoop 100x100")
    if held.is_empty() or held.starts_with("LA:") {
      expect outcome.exit_code == 0
      expect read_file_bytes(file) is some(made) and machine.threads(machine.follow(made)).size == 2
    } else {
      expect read_file_bytes(file) == held and outcome == not_a_machine_file(spelled)
      expect three_files.all(name => read_file(name) is none)
    }
  })
}

test "a file that only resembles a machine file is kept" with scenarios {
  held = each("L", "LA", "la:x", "LA x", " LA:x", "\nLA:x", "\u{feff}LA:x", "\n", "\u{0}")
  with_tool(() => {
    write_file("x.dst", held)
    expect run_command("design out --dst x.dst --hoop 100x100") == not_a_machine_file("x.dst")
    expect read_file("x.dst") == held and has_written_nothing()
  })
}

test "it's kept whichever of the run's calls to the disk fails" with scenarios {
  with_tool(() => {
    write_file("tulip.txt", "line 0,0 0,30\n")
    call = each(0..40)
    main_host().edit_disk(disk => { disk.failing_calls = [call] })
    expect run_command("design out --dst tulip.txt --hoop 100x100").exit_code == 2
    expect read_file("tulip.txt") == "line 0,0 0,30\n"
  })
}

test "a machine file that can't be written exits with 3, after the other files" with scenarios {
  file = each("missing/x.dst", "design/x.dst", "out/stitches.csv/x.dst", "out", "out/..", ".")
  with_tool(() => {
    outcome = run_command("design out --dst {file} --hoop 100x100")
    expect outcome.exit_code == 3 and outcome.stdout == "" and outcome.stderr.contains(file)
    expect three_files.all(name => read_file(name) is not none)
  })
}

// What a run prints after the comparison.
fn closing_lines(arguments: Str) -> List<Text> {
  outcome = run_command(arguments)
  expect outcome.exit_code == 0 and outcome.stderr == ""
  (_, some(rest)) = outcome.stdout.cut_text("on every outline.\n") else panic("there's no summary")
  expect read_file("out/comparison.txt") is some(report)
    and report.starts_with("{outcome.stdout.trim_suffix(rest)}\nOutline on")
  rest.lines().map(line => copy line)
}

test "a machine file that an earlier run left in the folder is named" with scenarios {
  with_tool(() => {
    write_file("rose.txt", "line 0,0 20,0\n")
    write_file("tulip.txt", "line 0,0 0,30\n")
    for name in ["m.dst", "b.dst", "Z.DST", "a.dst.txt", "done/c.dst"] {
      write_file("out/{name}", "LA:old\n")
    }

    expect closing_lines("rose.txt out --dst out/m.dst --hoop 100x100") == [
      "Machine file: 20.0 x 0.0 mm, stitches 17, left out 0",
      "Not from this run: Z.DST",
      "Not from this run: b.dst",
    ]

    expect closing_lines("tulip.txt out")
      == ["Not from this run: Z.DST", "Not from this run: b.dst", "Not from this run: m.dst"]
  })
}

// These are in the order of their bytes, and `is_named` says which a summary has to account for.
table Neighbor | path: Str           | is_named: Bool {
  bare         | "out/.dst"          | true
  capital      | "out/Z.DST"         | true
  spaced       | "out/a b.Dst"       | true
  longer       | "out/a.dst.txt"     | false
  plain        | "out/m.dst"         | true
  no_dot       | "out/mdst"          | false
  below        | "out/old.dst/m.dst" | false
  accented     | "out/é.dsT"         | true
  elsewhere    | "m.dst"             | false
}

// Each is a run's FILE, if it has one.
type Runs = List<Neighbor?> where it.size <= 5

test "after any runs, each machine file in the folder is the last run's or is named" (
  runs: Runs,
  found: List<Neighbor>,
) with scenarios {
  with_tool(() => {
    for neighbor in found + [Neighbor.below] { write_file(neighbor.path, "LA:old") }
    for written in runs {
      others = Neighbor.all.filter(neighbor => written != neighbor)
      held = others.map(other => read_file_bytes(other.path))
      options = if written is some(file) { "--dst './{file.path}' --hoop 100x100" } else { "" }
      lines = closing_lines("design out {options}")

      stale = others
        .filter(other => other.is_named and read_file_bytes(other.path) is not none)
        .map(other => "Not from this run: {other.path.trim_prefix("out/")}")
      expect lines[Int(written is not none)..] == stale
      expect others.map(other => read_file_bytes(other.path)) == held
    }
  })
}

test "this run's machine file isn't named, on a disk that ignores case" with scenarios {
  with_tool(() => {
    main_host().edit_disk(disk => { disk.ignores_case = true })
    write_file("out/m.dst", "LA:old")
    expect closing_lines("design out --dst OUT/M.DST --hoop 100x100").size == 1
  })
}
