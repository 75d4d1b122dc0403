// The report and its counts table, from files in the forms that are allowed.
import server/scenarios { CommandResult, run_command, write_file }
import ../main { Files, inputs, refusal, with_files }
import ./made_up { eight_years, header, rows, sample_catalog }

const sample_report: [u8] = embed "reports/sample_report.txt"

test "the whole report" with scenarios {
  with_files(Files { catalog: sample_catalog() }, () => {
    expect run_command("{inputs} {eight_years}")
      == CommandResult { stdout: sample_report.utf8_lossy() }
  })
}

test "the counts as CSV, with the summary kept apart" with scenarios {
  with_files(Files { catalog: header + rows("2020-01-01", -30, [-1, 2, 2]) }, () => {
    outcome = run_command(inputs + " --csv counts")
    expect outcome.stderr.starts_with("Counted 3 of 3 events")
    expect outcome.stdout.lines() == [
      "segment,depth_km,from,through,mag,exactly,at_least",
      "North,<70,2020-01-01,2020-01-01,-0.1,1,3",
      "North,<70,2020-01-01,2020-01-01,0.0,0,2",
      "North,<70,2020-01-01,2020-01-01,0.1,0,2",
      "North,<70,2020-01-01,2020-01-01,0.2,2,2",
    ]
  })
}

test "a note may be in Latin-1, but a segment's name is a mistake on its line" with scenarios {
  with_files(Files { catalog: sample_catalog() }, () => {
    write_file("changes", concat(["date,note\n2004-01-01,nueva estaci", [0xf3], "n\n"]))
    expect run_command("{inputs} {eight_years}")
      == CommandResult { stdout: sample_report.utf8_lossy() }

    write_file("segments", concat(["name,south,north,west,east\nAys", [0xe9], "n,0,1,0,1\n"]))
    expect run_command("{inputs} {eight_years}")
      == refusal(1, "segments: name: isn't UTF-8 text, on line 2")
  })
}
