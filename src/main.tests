// Runs the real main on a simulated machine. The tests that do so are in end_to_end/, which has a
// file for each rule.
import server/scenarios { CommandResult, run_command }
import ./clusters { date }
import ./end_to_end/made_up { changes_on, three_segments }

// What's on the disk at the start, by name. A test gives just the files that matter to it.
pub data Files {
  catalog: Text? = none,
  segments: Text = three_segments,
  changes: Text = changes_on(["2004-01-01"]),
  windows: Text = "mag,km,days\n7,150,100\n4,30,10\n5.0,40,30\n",
}

pub fn with_files(files: Files, scene: fn()) {
  var disk: List<(Str, [u8])> = [
    ("segments", files.segments.bytes),
    ("changes", files.changes.bytes),
    ("windows", files.windows.bytes),
  ]

  if files.catalog is some(text) { disk.push(("catalog", text.bytes)) }
  scenarios.run(main, autostart: false, files: disk, scene)
}

// The arguments that name those files.
pub const inputs = "catalog --segments segments --changes changes"
pub const windowed = inputs + " --windows windows"

pub fn date_options(from: Int?, through: Int?) -> Text {
  (from.map(day => " --from {date(day)}") else "")
    + (through.map(day => " --through {date(day)}") else "")
}

// The rows of a table, after its header.
pub fn table_rows(options: Str) -> List<Text> {
  outcome = run_command("{inputs} {options}")
  expect outcome.exit_code == 0
  outcome.stdout.lines()[1..].map(line => "{line}")
}

pub fn refusal(exit_code: u8, message: Str) -> CommandResult {
  CommandResult { exit_code, stderr: "completeness: {message}\n" }
}

pub fn gap_refusal(before: Str, after: Str) -> CommandResult {
  refusal(
    1,
    "catalog: there are no rows between {before} and {after}, which are more than 365 days apart, "
      + "so give both --from and --through to say which days it covers",
  )
}
