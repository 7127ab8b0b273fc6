// Helpers for the tests that run the real main on a simulated machine.
import server/scenarios { CommandResult, main_host, read_file, run_command }
import ./main

pub const design_text = """
  # A T whose stem stops just short, and a dash.
  line 0,0 6,0
  line 1,0.2 1,4.2
  line 10,0 10,2
  """

pub fn with_tool(scene: fn()) {
  scenarios.run(main.main, autostart: false, files: [("design", design_text)], scene)
}

pub fn refusal(exit_code: u8, message: Str) -> CommandResult {
  CommandResult { exit_code, stderr: "stitch-router: {message}\n" }
}

pub const three_files: List<Text> = ["out/stitches.csv", "out/preview.svg", "out/comparison.txt"]

pub fn has_written_nothing() -> Bool { main_host().edit_disk(disk => disk.changes_tried) == 0 }

// What a run prints after the comparison.
pub fn closing_lines(arguments: Str) -> List<Text> {
  outcome = run_command(arguments)
  expect outcome.exit_code == 0 and outcome.stderr == ""
  (_, some(rest)) = outcome.stdout.cut_text("on every outline.\n") else panic("there's no summary")
  expect read_file("out/comparison.txt") is some(report)
    and report.starts_with("{outcome.stdout.trim_suffix(rest)}\nOutline on")
  rest.lines().map(line => copy line)
}
