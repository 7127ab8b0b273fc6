// The command's options, output and exit codes. Its care of files is in file_checks.tests.
import server/scenarios { CommandResult, read_file, read_file_bytes, run_command, write_file }
import ./command { closing_lines, has_written_nothing, refusal, three_files, with_tool }
import ./geometry
import ./machine
import ./old_router { OldRouter }

test "a design gives a stitch list, a preview and a comparison" with scenarios {
  summary = """
                       Old route      New route
    Cuts                       2              1
    Stitches                   6              8
    Thread in all        26.9 mm        22.5 mm
      on outlines        12.0 mm        12.0 mm
      retracing           0.0 mm         1.0 mm
      links               0.0 mm         0.2 mm
      jumps              14.9 mm         9.3 mm

    Both routes put the same length of thread on every outline.

    """

  stitches = """
    action,x_mm,y_mm,design_line
    start,6.000,0.000,
    sew,4.000,0.000,2
    sew,2.000,0.000,2
    sew,0.000,0.000,2
    retrace,1.000,0.000,2
    link,1.000,0.200,
    sew,1.000,2.200,3
    sew,1.000,4.200,3
    jump,10.000,2.000,
    sew,10.000,0.000,4

    """

  with_tool(() => {
    expect run_command("design out") == CommandResult { stdout: summary }
    expect read_file("out/stitches.csv") == stitches
    expect read_file("out/preview.svg") is some(svg) and svg.contains("New route: 1 cut<")
    expect read_file("out/comparison.txt") is some(report)
      and report.starts_with(summary)
      and report.ends_with("line 4                2.0 mm         2.0 mm\n")
  })
}

test "a gap of 0.3 mm is linked, and one of 0.4 mm is cut" with scenarios {
  summary = """
                       Old route      New route
    Cuts                       2              1
    Stitches                  12             13
    Thread in all        30.7 mm        30.7 mm
      on outlines        30.0 mm        30.0 mm
      retracing           0.0 mm         0.0 mm
      links               0.0 mm         0.3 mm
      jumps               0.7 mm         0.4 mm

    Both routes put the same length of thread on every outline.

    """

  with_tool(() => {
    write_file("design", "line 0,0 10,0\nline 10.3,0 20.3,0\nline 20.7,0 30.7,0\n")
    expect run_command("design out") == CommandResult { stdout: summary }
  })
}

test "outlines that follow on need no cut, and a folder isn't named as a machine file"
    with scenarios {
  summary = """
                       Old route      New route
    Cuts                       0              0
    Stitches                  52             52
    Thread in all       129.0 mm       129.0 mm
      on outlines       129.0 mm       129.0 mm
      retracing           0.0 mm         0.0 mm
      links               0.0 mm         0.0 mm
      jumps               0.0 mm         0.0 mm

    Both routes put the same length of thread on every outline.

    """

  with_tool(() => {
    write_file("design", "polygon 0,0 30,0 30,40  # a sail\rcurve 0,0 -3,0 -6,0 -9,0\r\n")
    write_file("out/old.dst/m.dst", "LA:old\n")
    expect run_command("design out") == CommandResult { stdout: summary }
  })
}

test "a cross is sewn without a cut, by retracing its two shortest arms" with scenarios {
  summary = """
                       Old route      New route
    Cuts                       1              0
    Stitches                  58             66
    Thread in all        88.4 mm        66.0 mm
      on outlines        58.0 mm        58.0 mm
      retracing           0.0 mm         8.0 mm
      links               0.0 mm         0.0 mm
      jumps              30.4 mm         0.0 mm

    Both routes put the same length of thread on every outline.

    """

  with_tool(() => {
    write_file("design", "line -3,0 30,0\nline 0,-5 0,20\n")
    expect run_command("design out --stitch-length 1") == CommandResult { stdout: summary }
  })
}

test "the shortest stitch may be longer than the stitch length" with scenarios {
  summary = """
                       Old route      New route
    Cuts                       0              0
    Stitches                   7              7
    Thread in all         7.0 mm         7.0 mm
      on outlines         7.0 mm         7.0 mm
      retracing           0.0 mm         0.0 mm
      links               0.0 mm         0.0 mm
      jumps               0.0 mm         0.0 mm

    Both routes put the same length of thread on every outline.
    Machine file: 3.0 x 4.0 mm, stitches 13, left out 3
    Stitches under 2.0 mm: 1

    """

  with_tool(() => {
    write_file("design", "line 0,0 3,0 3,4\n")
    expect run_command(
      "design out --stitch-length 1 --dst out/m.dst --hoop 10x10 --shortest-stitch 2"
    ) == CommandResult { stdout: summary }
  })
}

test "the stitch length can be chosen" with scenarios {
  with_tool(() => {
    expect run_command("design out --stitch-length 0.5").stdout
      .contains("Stitches                  24")
    expect run_command("design out --stitch-length {each("0", "12.1", "long")}").exit_code == 2
  })
}

test "a design with a mistake writes nothing" with scenarios {
  (text, message) = each(
    ("line 0,0 1,1\nline 2,2", "line 2: a line needs at least 2 points"),
    ("\nline 0,0 1,1\nline 2,2 2,2", "line 3: this outline is too small to make a stitch"),
    (
      "line 0,0 20,0\n\ncurve 0,0 1,1 2,2\n",
      "line 3: a curve needs its start, and then 2 control points and an end for each bend",
    ),
    ("# Nothing yet.", "the design has no outlines"),
  )

  with_tool(() => {
    write_file("design", text)
    expect run_command("design out") == refusal(1, message)
    expect read_file("out/stitches.csv") is none
  })
}

test "a wrong answer from the old module exits with 4, and leaves an earlier stitch list alone"
    with scenarios {
  with_tool(() => {
    expect run_command("design out").exit_code == 0
    earlier = read_file("out/stitches.csv")

    write_file("design", "line 0,0 2,0")
    if each(true, false) {
      OldRouter.sample.answer_next([])
    } else {
      OldRouter.route.answer_next([])
    }

    outcome = run_command("design out")
    expect outcome.exit_code == 4 and outcome.stdout == ""
    expect read_file("out/stitches.csv") == earlier
  })
}

// Runs the design with and without a machine file, whose options may only add to the summary.
fn expect_only_a_report(stitch_length: Str, machine_options: Str, report: Str) {
  plain = run_command("design plain --stitch-length {stitch_length}")
  expect run_command("design out --stitch-length {stitch_length} {machine_options}")
    == CommandResult { stdout: "{plain.stdout}Machine file: {report}\n" }
  for path in three_files {
    expect read_file(path) is some(written) and read_file(path.replace("out/", "plain/")) == written
  }
}

test "a machine file adds a line to the summary, and changes no other file" with scenarios {
  (text, stitch_length, hoop, report, record_count) = each(
    ("line 0,0 20,0\n", "2.5", "100x100", "20.0 x 0.0 mm, stitches 17, left out 0", 20),
    (
      "line 0,0 30,0\nline 5.1,0 5.1,20\nline 90,40 100,40\n",
      "2.5",
      "100x40",
      "100.0 x 40.0 mm, stitches 44, left out 1",
      55,
    ),
    (
      "line 0,0 0.2,0 12.2,0 12.2,5\n",
      "12",
      "100x100",
      "12.2 x 5.0 mm, stitches 12, left out 1",
      15,
    ),
    (
      "line -0.05,0 10.049,0\nline 0,5 0,6\n",
      "0.1",
      "10x10",
      "9.9 x 5.9 mm, stitches 54, left out 75",
      60,
    ),
  )

  with_tool(() => {
    write_file("design", text)
    expect_only_a_report(stitch_length, "--dst out/design.dst --hoop {hoop}", report)

    file = read_file_bytes("out/design.dst") else panic("there's no machine file")
    expect file.starts_with("LA:design.dst      \r") and machine.follow(file).size == record_count
    expect closing_lines("design out") == ["Not from this run: design.dst"]
  })
}

test "a design that the machine can't sew writes nothing" with scenarios {
  (text, message) = each(
    (
      "line 0,0 100.05,0 100.05,20\n",
      "the design is 100.1 x 20.0 mm, which doesn't fit a 100x180 hoop",
    ),
    ("line 0,0 0,180.05\n", "the design is 0.0 x 180.1 mm, which doesn't fit a 100x180 hoop"),
    (
      "line 0,0 20,0\n# a dot\ncircle 30,0 0.1\n",
      "line 3: this shape is too small for a machine to sew",
    ),
    (
      "line 0,0 200,0\nline 0.1,9 0.2,9\ncircle 9,9 0.1\nline 0,9 0.1,9\n",
      "line 2: this shape is too small for a machine to sew",
    ),
  )

  with_tool(() => {
    write_file("design", text)
    expect run_command("design out --dst x.dst --hoop 100x180") == refusal(1, message)
    expect has_written_nothing()
  })
}

test "a machine file needs a hoop, and a hoop needs a machine file" with scenarios {
  options = each(
    "--dst x.dst",
    "--hoop 100x100",
    "--dst x.dst --hoop 9x100",
    "--dst x.dst --hoop 100",
    "--dst x.dst --shortest-stitch 1",
    "--hoop 100x100 --shortest-stitch 1",
  )
  with_tool(() => {
    outcome = run_command("design out {options}")
    expect outcome.exit_code == 2 and outcome.stdout == "" and outcome.stderr.contains("--hoop")
    expect has_written_nothing()
  })
}

test "the shortest stitch changes only the machine file and its line" with scenarios {
  (text, stitch_length, hoop, shortest, report) = each(
    ("line 0,0 20,0", "0.1", "100x100", "1", "20.0 x 0.0 mm, stitches 29, left out 180"),
    ("circle 0,0 12", "0.4", "100x100", "1.0", "24.0 x 24.0 mm, stitches 72, left out 126"),
    (
      "line 0,0 0.6,0.8 1.2,1.6 1.5,2 1.8,2.4 7.8,10.4",
      "2.5",
      "100x100",
      "1",
      "7.8 x 10.4 mm, stitches 16, left out 1",
    ),
    (
      "line 0,0 1.5,0 13.5,0 13.5,5",
      "12",
      "100x100",
      "2",
      "13.5 x 5.0 mm, stitches 12, left out 1",
    ),
    (
      "line 0,0 30,0\nline 5.3,0 5.3,20\nline 90,40 100,40",
      "2.5",
      "100x40",
      "0.5",
      "100.0 x 40.0 mm, stitches 44, left out 1",
    ),
    // The end is kept, though it's crowded, or 1.5 mm of the line would go unsewn.
    (
      "line 0,0 21.5,0",
      "0.1",
      "100x100",
      "2",
      "21.5 x 0.0 mm, stitches 20, left out 204\nStitches under 2.0 mm: 1",
    ),
  )

  with_tool(() => {
    write_file("design", text)
    machine_options = "--dst x.dst --hoop {hoop} --shortest-stitch {shortest}"
    expect_only_a_report(stitch_length, machine_options, report)
  })
}

// Rows that are 0.6 mm apart, sewn back and forth.
fn fill(row_count: Size) -> Text {
  "line "
    + List
      .filled_by(row_count, row => {
        y = geometry.millimetres(600 * row)
        if row % 2 == 0 { "0,{y} 30,{y}" } else { "30,{y} 0,{y}" }
      })
      .join(" ")
}

test "stitches under the shortest stitch are counted, after the machine file's line"
    with scenarios {
  (text, shortest, lines) = each(
    (fill(3), "1", ["30.0 x 1.2 mm, stitches 47, left out 0", "Stitches under 1.0 mm: 2"]),
    (fill(100), "1", ["30.0 x 59.4 mm, stitches 1308, left out 0", "Stitches under 1.0 mm: 99"]),
    (fill(3), "0.7", ["30.0 x 1.2 mm, stitches 47, left out 0", "Stitches under 0.7 mm: 2"]),
  )

  with_tool(() => {
    write_file("design", text)
    write_file("out/fill.dst", "LA:old\n")
    expect closing_lines("design out --dst fill.dst --hoop 100x100 --shortest-stitch {shortest}")
      == ["Machine file: {lines[0]}", lines[1], "Not from this run: fill.dst"]
  })
}

test "a lock isn't counted as short, and nor is a stitch of just the shortest length"
    with scenarios {
  with_tool(() => {
    write_file("design", "line 0,0 20,0 20,2\n")
    write_file("empty.dst", "")
    expect closing_lines("design out --dst empty.dst --hoop 100x100 --shortest-stitch 2")
      == ["Machine file: 20.0 x 2.0 mm, stitches 18, left out 0"]
  })
}

test "the shortest stitch is 0.3 mm unless it's given" with scenarios {
  with_tool(() => {
    command = "design out --stitch-length 0.1 --dst x.dst --hoop 100x100"
    (outcome, file) = (run_command(command), read_file_bytes("x.dst"))
    expect outcome.exit_code == 0
    expect run_command("{command} --shortest-stitch {each("0.3", "0.30")}") == outcome
    expect read_file_bytes("x.dst") == file
  })
}

test "a shape that the shortest stitch leaves with one place writes nothing" with scenarios {
  with_tool(() => {
    write_file("design", "line 0,0 20,0\n# a speck\nline 30,0 30.3,0\n")
    expect run_command("design out --dst x.dst --hoop 100x100 --shortest-stitch 0.4")
      == refusal(1, "line 3: this shape is too small for a machine to sew")
    expect has_written_nothing()
  })
}

test "a crowded place that has to be kept has to fit the hoop" with scenarios {
  with_tool(() => {
    write_file("design", "line 0,0 10,0 11,0\n")
    expect run_command("design out --dst x.dst --hoop 10x10 --shortest-stitch 2")
      == refusal(1, "the design is 11.0 x 0.0 mm, which doesn't fit a 10x10 hoop")
    expect has_written_nothing()
  })
}

test "a wrong shortest stitch, or one with no machine file, writes nothing" with scenarios {
  options = if each(true, false) {
    "{each("0.2", "2.1", "0", "-1", "0.55", "1.0001", "short", "nan")} --dst x.dst --hoop 100x100"
  } else {
    each("1", "0.3")
  }

  with_tool(() => {
    outcome = run_command("design out --shortest-stitch {options}")
    expect outcome.exit_code == 2 and outcome.stdout == ""
    expect outcome.stderr.contains("--shortest-stitch") and has_written_nothing()
  })
}

test "the help describes the shortest stitch" with scenarios {
  with_tool(() => {
    help = run_command("--help").stdout
    expect help.contains("--shortest-stitch MM") and help.contains("(0.3 by default)")
  })
}
