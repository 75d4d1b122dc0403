// Runs the real main on a simulated machine. The tests that do so are in end_to_end/, which has a
// file for each rule.
import random
import time { Date }
import server/scenarios { CommandResult, read_file, run_command, start_command, write_file }
import ./clusters { date }
import ./end_to_end/made_up {
  changes_on, eight_years, from_2021, header, north_and_south_boxes, north_box, north_improving_in,
  year_of, rows, sample_catalog, three_segments,
}
import ./magnitudes { Magnitude }
import ./samples { pick }
import ./synthetic { ideal }

// What's on the disk at the start, each under its field's name. A test gives those that matter to
// it.
pub data Files {
  catalog: Text? = none,
  segments: Text = three_segments,
  changes: Text = changes_on(["2004-01-01"]),
  windows: Text = "mag,km,days\n7,150,100\n4,30,10\n5.0,40,30\n",
}

pub fn with_files(files: Files, scene: fn()) {
  var disk: List<(Str, [u8])> = [
    ("segments", files.segments.bytes),
    ("changes", files.changes.bytes),
    ("windows", files.windows.bytes),
  ]

  if files.catalog is some(text) { disk.push(("catalog", text.bytes)) }
  scenarios.run(main, autostart: false, files: disk, scene)
}

// The arguments that name those files.
pub const inputs = "catalog --segments segments --changes changes"
pub const windowed = inputs + " --windows windows"

pub fn date_options(from: Int?, through: Int?) -> Text {
  (from.map(day => " --from {date(day)}") else "")
    + (through.map(day => " --through {date(day)}") else "")
}

// The rows of a table, after its header.
pub fn table_rows(options: Str) -> List<Text> {
  outcome = run_command("{inputs} {options}")
  expect outcome.exit_code == 0
  outcome.stdout.lines()[1..].map(line => "{line}")
}

pub fn refusal(exit_code: u8, message: Str) -> CommandResult {
  CommandResult { exit_code, stderr: "completeness: {message}\n" }
}

pub fn gap_refusal(before: Str, after: Str) -> CommandResult {
  refusal(
    1,
    "catalog: there are no rows between {before} and {after}, which are more than 365 days apart, "
      + "so give both --from and --through to say which days it covers",
  )
}

const usual = inputs + " " + eight_years

fn with_tool(scene: fn()) { with_files(Files {}, scene) }

const sample_report: [u8] = embed "end_to_end/reports/sample_report.txt"

test "the whole report" with scenarios {
  with_tool(() => {
    write_file("catalog", sample_catalog())
    expect run_command(usual) == CommandResult { stdout: sample_report.utf8_lossy() }
  })
}

test "the counts as CSV, with the summary kept apart" with scenarios {
  with_tool(() => {
    write_file("catalog", header + rows("2020-01-01", -30, [-1, 2, 2]))
    outcome = run_command(inputs + " --csv counts")
    expect outcome.stderr.starts_with("Counted 3 of 3 events")
    expect outcome.stdout.lines() == [
      "segment,depth_km,from,through,mag,exactly,at_least",
      "North,<70,2020-01-01,2020-01-01,-0.1,1,3",
      "North,<70,2020-01-01,2020-01-01,0.0,0,2",
      "North,<70,2020-01-01,2020-01-01,0.1,0,2",
      "North,<70,2020-01-01,2020-01-01,0.2,2,2",
    ]
  })
}

test "the periods on each side of an empty one are compared" with scenarios {
  with_tool(() => {
    write_file("catalog", sample_catalog())
    write_file("changes", "date\n2002-01-01\n2004-01-01\n")
    output = run_command(usual + " --csv comparisons").stdout
    expect output.lines()[1..] == [
      "North,all,2000-01-01,2002-01-01,,,,,,,not compared",
      "North,all,2002-01-01,2004-01-01,4.2,63,63,31.52,15.75,0.0002,fell",
      "Center,all,2000-01-01,2002-01-01,,,,,,,not compared",
      "Center,all,2000-01-01,2004-01-01,4.2,63,126,31.48,31.50,1.0000,no clear change",
      "South,all,2000-01-01,2002-01-01,,,,,,,not compared",
      "South,all,2002-01-01,2004-01-01,,,,,,,not compared",
    ]
  })
}

test "each of three periods is compared with the one before it" with scenarios {
  with_tool(() => {
    write_file("changes", "date\n2002-01-01\n2004-01-01\n")
    write_file("catalog", sample_catalog() + rows("2000-01-01", -25, ideal(100, 50)))
    output = run_command(usual + " --csv comparisons").stdout
    expect output.lines()[1..3] == [
      "North,all,2000-01-01,2002-01-01,5.2,63,6,31.48,3.00,0.0000,fell",
      "North,all,2002-01-01,2004-01-01,4.2,63,63,31.52,15.75,0.0002,fell",
    ]
  })
}

test "the margin and the fewest events can be chosen" with scenarios {
  with_tool(() => {
    write_file("catalog", sample_catalog())
    output = run_command(usual + " --csv periods --margin 0 --min-events 101").stdout
    expect output.lines()[1..3] == [
      "North,all,2000-01-01,2003-12-31,100,,,,,,,,too few events",
      "North,all,2004-01-01,2007-12-31,1000,3.0,1000,1.00,0.032,3.0,250.00,7.91,",
    ]
  })
}

test "plenty of events that don't decline get a note, and no slope" with scenarios {
  with_tool(() => {
    write_file(
      "catalog",
      header
        + rows("2001-01-01", -25, List.filled(99, Magnitude(40)))
        + rows("2001-01-01", -25, List.filled(100, Magnitude(30))),
    )
    output = run_command(usual + " --csv periods").stdout
    expect output.lines()[1]
      == "North,all,2000-01-01,2003-12-31,199,,,,,,,,too few events decline steadily"
  })
}

test "bad input exits with 1, and prints no report" with scenarios {
  with_tool(() => {
    write_file("catalog", header + "2020-01-01,0,0,1,2\n2020-01-01,0,0,1,big\n")
    expect run_command(inputs)
      == refusal(1, `catalog: line 3: expected a magnitude from -5.0 to 9.9, but found "big"`)
    expect run_command("- --segments segments --changes changes", input: header)
      == refusal(1, "catalog: there are no events to count")

    write_file("changes", "2004-01-01\n")
    expect run_command(inputs) == refusal(1, "changes: the header has no column named date")
    write_file("segments", "name,south,north,west,east\nA,0,2,0,2\nB,1,3,1,3\n")
    expect run_command(inputs) == refusal(1, "segments: line 3: this box overlaps one of A")
  })
}

test "a note may be in Latin-1, but a segment's name is a mistake on its line" with scenarios {
  with_tool(() => {
    write_file("catalog", sample_catalog())
    write_file("changes", concat(["date,note\n2004-01-01,nueva estaci", [0xf3], "n\n"]))
    expect run_command(usual) == CommandResult { stdout: sample_report.utf8_lossy() }

    write_file("segments", concat(["name,south,north,west,east\nAys", [0xe9], "n,0,1,0,1\n"]))
    expect run_command(usual) == refusal(1, "segments: name: isn't UTF-8 text, on line 2")
  })
}

test "no bytes in another column of any file change the report, unless they follow a ditto mark" (
  note: List<u8>,
) with scenarios {
  with_tool(() => {
    write_file("catalog", header + "2003-01-01,-25,-71,30,4\n2005-01-01,-25,-71,30,5\n")
    expected = run_command(usual)
    expect expected.stdout.starts_with("Counted 2 of 2")

    cell = concat(["\"", note.replace("\"", "\"\""), "\""])
    for name in ["catalog", "segments", "changes"] {
      text = read_file(name) else panic("it was written")
      var annotated = List<u8>()
      for at, line in text.lines() {
        annotated.extend(concat([line, ",", if at == 0 { "note".bytes } else { cell[..] }, "\n"]))
      }

      write_file(name, annotated)
      if note is [',' | '\n', ..] | ['\r', '\n', ..] and note.has('\n') {
        expect run_command(usual) == refusal(1, "{name}: line 2: {ditto_reason}")
        write_file(name, text)
      } else {
        expect run_command(usual) == expected
      }
    }
  })
}

test "a missing file or a wrong option exits with 2" with scenarios {
  with_tool(() => {
    expect run_command(inputs) == refusal(2, `"catalog": no such file or folder`)
    write_file("catalog", header + "2020-01-01,0,0,1,2\n")
    expect run_command(inputs + " --from 2020-01-02 --through 2020-01-01")
      == refusal(2, "--from is after --through")
    for option in [
      "--depths 9,8", "--min-events 1", "--margin 0.25", "--margin=-1", "--from 2020",
    ] {
      expect run_command("{inputs} {option}").exit_code == 2
    }
  })
}

test "a reader that goes away ends the tool with 141" with scenarios {
  with_tool(() => {
    write_file("catalog", header + "2020-01-01,0,0,1,2\n")
    process = start_command(inputs)
    process.close_output()
    expect process.wait_for_exit(1m) == 141
  })
}

// The catalog has these rows, and Maule is the only segment.
fn write_maule(changes: [Str], catalog_rows: [Str]) {
  write_file("segments", "name,south,north,west,east\nMaule,-38,-30,-75,-70\n")
  write_file("changes", "date\n" + changes.map(day => "{day}\n").join(""))
  write_file("catalog", header + catalog_rows.map(row => "{row}\n").join(""))
}

test "a period with no event at or above min_mag has the error of one" with scenarios {
  steps = [0, 0, 0, 0, 0, 0, 1, 1, 1, 1, 1, 2, 2, 2, 2, 3, 3, 3, 4, 4, 5, 5, 6, 6, 7, 8, 9, 11, 13]
  var text = ""
  for (year, days_apart, smallest) in [(2000, 12, 40), (2001, 3, 20)] {
    start = Date { year, month: 1, day: 1 }.day_number()
    for at, step in steps {
      magnitude = magnitudes.format(Magnitude(smallest + step))
      text.add("{date(start + at * days_apart)},-35,-72,20,{magnitude}\n")
    }
  }

  with_tool(() => {
    write_maule(["2001-01-01"], text.lines())
    options = "--depths none --from 2000-01-01 --through 2001-03-31 --min-events 10 --csv periods"
    expect table_rows(options) == [
      "Maule,all,2000-01-01,2000-12-31,29,4.2,18,1.16,0.273,4.2,17.96,4.23,",
      "Maule,all,2001-01-01,2001-03-31,29,2.2,18,1.16,0.273,4.2,0.00,4.06,",
    ]
  })
}

fn with_windows(scene: fn()) {
  with_tool(() => {
    write_file("windows", "mag,km,days\n7,150,100\n4,30,10\n5.0,40,30\n")
    scene()
  })
}

test "with windows, a mistake in a file exits with 1, and a missing file with 2" with scenarios {
  with_windows(() => {
    expect run_command(windowed) == refusal(2, `"catalog": no such file or folder`)
    write_maule([], ["2010-03-01,-35,-72,20,5.0", "2010-03-01,-35,-72,20,big"])
    expect run_command(windowed)
      == refusal(1, `catalog: line 3: expected a magnitude from -5.0 to 9.9, but found "big"`)
    write_maule([], ["2010-03-01,-35,-72,20,5.0", "2012-03-01,-35,-72,20,5.0"])
    expect run_command(windowed) == gap_refusal("2010-03-01", "2012-03-01")

    write_maule([], ["2010-03-01,-35,-72,20,5.0"])
    write_file("windows", "mag,km,days\n5,40,30\n4,30,10\n5.0,50,30\n")
    expect run_command(windowed) == refusal(1, "windows: line 4: an earlier row has this mag")
    expect run_command("{inputs} --windows gone") == refusal(2, `"gone": no such file or folder`)
  })
}

test "a period that can't be compared still has a row" with scenarios {
  catalog = header
    + year_of(2021, -22, 32, [1, 0, 0, 0, 1, 0, 1])
    + year_of(2022, -22, 30, [7, 5, 1, 4, 2, 1, 1, 0, 1, 1, 0, 0, 0, 0, 0, 0, 0, 0, 1])
    + year_of(2023, -22, 30, [1, 0, 0, 0, 1])
    + year_of(2024, -22, 30, [2, 3, 3, 3, 3, 2, 1, 1, 2, 2, 1, 1, 0, 1])
    + year_of(2024, -22, 54, [1])

  with_tool(() => {
    write_file("catalog", catalog)
    write_file("segments", north_and_south_boxes)
    write_file("changes", "date\n2022-01-01\n2023-01-01\n2024-01-01\n")
    expect table_rows("{from_2021} --through 2024-12-31 --csv comparisons") == [
      "North,all,2021-01-01,2022-01-01,,,,,,,not compared",
      "North,all,2022-01-01,2023-01-01,,,,,,,not compared",
      "North,all,2022-01-01,2024-01-01,3.4,7,15,7.00,14.97,0.1355,no clear change",
      "South,all,2021-01-01,2022-01-01,,,,,,,not compared",
      "South,all,2022-01-01,2023-01-01,,,,,,,not compared",
      "South,all,2023-01-01,2024-01-01,,,,,,,not compared",
    ]
  })
}

const ditto_reason = "a quote that looks like a ditto mark opens a cell of several lines"
const noted_header = "time,latitude,longitude,depth,mag,note,net\n"

test "ditto marks among the changes don't lose a change" with scenarios {
  with_tool(() => {
    write_file("segments", north_box)
    write_file("catalog", header + north_improving_in(2022))
    write_file("changes", "date,note\n2021-03-01,new stations\n2021-05-01,\"\n2021-09-01,\"\n")
    expect run_command(inputs) == refusal(1, "changes: line 3: {ditto_reason}")
  })
}

test "ditto marks in the catalog don't swallow rows" with scenarios {
  catalog = noted_header
    + "2021-01-01,-22,-71,20,3.9,felt,guc\n"
    + "2021-02-01,-22,-71,20,3.8,felt,guc\n"
    + "2021-03-01,-22,-71,20,3.9,\",guc\n"
    + "2021-04-01,-22,-71,20,3.8,,guc\n"
    + "2021-05-01,-22,-71,20,3.9,\",guc\n"
    + "2021-06-01,-22,-71,20,3.8,,guc\n"

  with_tool(() => {
    write_file("catalog", catalog)
    expect run_command(inputs) == refusal(1, "catalog: line 4: {ditto_reason}")
  })
}

test "other quoted cells are read, even over several lines" with scenarios {
  catalog = noted_header
    + "2021-01-01,-22,-71,20,3.9,\"felt in\nCalama\",guc\n"
    + "2021-02-01,-22,-71,20,3.8,\"\"\"\",guc\n"
    + "2021-03-01,-22,-71,20,3.9,\", Chile\",guc\n"
    + "2021-04-01,-22,-71,20,3.8,\"\",guc\n"
    + "2021-05-01,-22,-71,20,3.9,\"\"\"\",guc\n"

  with_tool(() => {
    write_file("catalog", catalog)
    write_file("changes", "date,note\n2021-04-01,\"new\nstations\"\n")
    expect table_rows("--depths none --csv counts") == [
      "North,all,2021-01-01,2021-03-31,3.8,1,3",
      "North,all,2021-01-01,2021-03-31,3.9,2,2",
      "North,all,2021-04-01,2021-05-01,3.8,1,2",
      "North,all,2021-04-01,2021-05-01,3.9,1,1",
    ]
  })
}

const harmless_notes: [Str; 7] = [
  "felt", "\"\"", "\"\"\"\"", "\", Chile\"", "\"a\nb\"", "\"\"\",\n\"", "\"\ra\r\n\"",
]

// The file's lines, with a column of notes at either end.
fn annotated(text: Str, notes: [Str], is_first: Bool, ending: Str) -> List<Text> {
  lines = text.lines()
  List.filled_by(lines.size, at => {
    if is_first { "{notes[at]},{lines[at]}{ending}" } else { "{lines[at]},{notes[at]}{ending}" }
  })
}

test "in any file, the first ditto mark is named, and no row is lost without one" (seed: u32)
    with scenarios {
  var rng = random.new(seed)
  files: List<(Str, Text)> = [
    // It has enough rows for vector code to read most of them.
    ("catalog", header + rows("2003-01-01", -25, ideal(60, 40))),
    ("segments", north_and_south_boxes + "Far,0,1,0,1\n"),
    ("changes", "date\n2002-01-01\n2004-01-01\n2006-01-01\n"),
    ("windows", "mag,km,days\n3,20,10\n4,30,30\n5,40,90\n"),
  ]

  (name, text) = pick(edit rng, files[..3 + rng.below(2)] + files[..1])
  command = if name == "windows" or rng.below(2) == 0 { windowed } else { inputs }
  (is_first, ending) = (rng.below(2) == 0, pick(edit rng, ["\n", "\r\n"]))
  var notes = text.lines().map(_ => {
    pick(edit rng, if rng.below(4) == 0 { harmless_notes[..] } else { harmless_notes[..1] })
  })

  with_tool(() => {
    for (each_name, each_text) in files { write_file(each_name, each_text) }
    expected = run_command(command)
    expect expected.exit_code == 0
    write_file(name, annotated(text, notes, is_first, ending).join(""))
    expect run_command(command) == expected

    // The header's note may be one too, and a later note may have quotes of its own.
    first = rng.below(notes.size - 1)
    notes[first] = "\""
    notes[first + 1 + rng.below(notes.size - first - 1)] = "\""
    lines = annotated(text, notes, is_first, ending)
    write_file(name, lines.join(""))
    line = 1 + lines[..first].sum(each => each.count("\n"))
    expect run_command(command) == refusal(1, "{name}: line {line}: {ditto_reason}")
  })
}
