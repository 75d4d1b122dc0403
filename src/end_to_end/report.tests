// The report and its counts table, from files in the forms that are allowed.
import server/scenarios { CommandResult, run_command, write_file }
import ../main { Files, inputs, refusal, with_files }
import ./made_up {
  catalog_of, changes_on, eight_years, header, north_box, rows, sample_catalog, segments_header,
}

const sample_report: [u8] = embed "reports/sample_report.txt"

test "the whole report" with scenarios {
  with_files(Files { catalog: sample_catalog() }, () => {
    expect run_command("{inputs} {eight_years}")
      == CommandResult { stdout: sample_report.utf8_lossy() }
  })
}

test "the counts as CSV, with the summary kept apart" with scenarios {
  with_files(Files { catalog: header + rows("2020-01-01", -30, [-1, 2, 2]) }, () => {
    outcome = run_command(inputs + " --csv counts")
    expect outcome.stderr.starts_with("Counted 3 of 3 events")
    expect outcome.stdout.lines() == [
      "segment,depth_km,from,through,mag,exactly,at_least",
      "North,<70,2020-01-01,2020-01-01,-0.1,1,3",
      "North,<70,2020-01-01,2020-01-01,0.0,0,2",
      "North,<70,2020-01-01,2020-01-01,0.1,0,2",
      "North,<70,2020-01-01,2020-01-01,0.2,2,2",
    ]
  })
}

test "a note may be in Latin-1, but a segment's name is a mistake on its line" with scenarios {
  with_files(Files { catalog: sample_catalog() }, () => {
    write_file("changes", concat(["date,note\n2004-01-01,nueva estaci", [0xf3], "n\n"]))
    expect run_command("{inputs} {eight_years}")
      == CommandResult { stdout: sample_report.utf8_lossy() }

    write_file("segments", concat(["name,south,north,west,east\nAys", [0xe9], "n,0,1,0,1\n"]))
    expect run_command("{inputs} {eight_years}")
      == refusal(1, "segments: name: isn't UTF-8 text, on line 2")
  })
}

test "an event on a boundary is in one segment, one band and one period" with scenarios {
  catalog = catalog_of([
    "2021-03-01,-25,-71,20,3.0",
    "2021-03-02,-24.9999,-71,20,3.1",
    "2021-03-03,-20,-70,70,3.2",
    "2021-03-04,-20,-70,69.999,3.1",
    "2021-03-05,-19.9999,-70,20,3.4",
    "2021-06-01T00:00:00Z,-17,180,300,4.0",
    "2021-06-02,-17,-180,550,4.1",
    "2021-05-31T23:59:59.999Z,-17,179,299.9,4.2",
  ])

  segments = segments_header
    + "South,-30,-25,-72,-70\nNorth,-25,-20,-72,-70\n"
    + "Fiji,-20,-15,178,180\nFiji,-20,-15,-180,-178\n"

  with_files(Files { catalog, segments, changes: changes_on(["2021-06-01"]) }, () => {
    outcome = run_command("{inputs} --csv counts")
    expect outcome.exit_code == 0 and outcome.stderr.starts_with("Counted 7 of 8 events")
    expect outcome.stdout.lines()[1..] == [
      "South,<70,2021-03-01,2021-05-31,3.0,1,1",
      "North,<70,2021-03-01,2021-05-31,3.1,2,2",
      "North,70-300,2021-03-01,2021-05-31,3.2,1,1",
      "Fiji,70-300,2021-03-01,2021-05-31,4.2,1,1",
      "Fiji,>=300,2021-06-01,2021-06-02,4.0,1,2",
      "Fiji,>=300,2021-06-01,2021-06-02,4.1,1,1",
    ]
  })
}

test "a spreadsheet's headings, leap seconds, offsets, halves and repeats are read" with scenarios {
  input = "\u{feff}Date,LAT,Lon,Depth,Magnitude\r\n"
    + "2016-12-31T23:59:60Z,-22,-71,20,-0.15\r\n"
    + "2016-12-31T22:00:00-03:00,-22,-71,20,0.05\r\n"
    + "2017-01-01T01:00:00+02:00,-22,-71,20,-0.05\r\n"
    + "2017-01-01 00:00:00,-22,-71,20,0.249\r\n"
    + "2017-01-01 00:00:00,-22,-71,20,0.249\r\n"

  changes = changes_on(["2017-01-01", "2030-01-01", "2017-01-01"])
  with_files(Files { segments: north_box, changes }, () => {
    command = "- --segments segments --changes changes --depths none --csv counts"
    outcome = run_command(command, input: input)
    expect outcome.exit_code == 0
    expect outcome.stdout.lines()[1..] == [
      "North,all,2016-12-31,2016-12-31,-0.1,1,2",
      "North,all,2016-12-31,2016-12-31,0.0,1,1",
      "North,all,2017-01-01,2017-01-01,0.1,1,3",
      "North,all,2017-01-01,2017-01-01,0.2,2,2",
    ]
  })
}
