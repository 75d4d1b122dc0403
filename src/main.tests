// Runs the real main on a simulated machine. The tests that do so are in end_to_end/, which has a
// file for each rule.
import random
import time { Date }
import server/scenarios { CommandResult, read_file, run_command, start_command, write_file }
import ./clusters { date }
import ./end_to_end/made_up {
  changes_on, eight_years, header, rows, sample_catalog, three_segments,
}
import ./magnitudes { Magnitude }
import ./samples { pick }
import ./synthetic { ideal }

// What's on the disk at the start, each under its field's name. A test gives those that matter to
// it.
pub data Files {
  catalog: Text? = none,
  segments: Text = three_segments,
  changes: Text = changes_on(["2004-01-01"]),
  windows: Text = "mag,km,days\n7,150,100\n4,30,10\n5.0,40,30\n",
}

pub fn with_files(files: Files, scene: fn()) {
  var disk: List<(Str, [u8])> = [
    ("segments", files.segments.bytes),
    ("changes", files.changes.bytes),
    ("windows", files.windows.bytes),
  ]

  if files.catalog is some(text) { disk.push(("catalog", text.bytes)) }
  scenarios.run(main, autostart: false, files: disk, scene)
}

// The arguments that name those files.
pub const inputs = "catalog --segments segments --changes changes"
pub const windowed = inputs + " --windows windows"

pub fn date_options(from: Int?, through: Int?) -> Text {
  (from.map(day => " --from {date(day)}") else "")
    + (through.map(day => " --through {date(day)}") else "")
}

// The rows of a table, after its header.
pub fn table_rows(options: Str) -> List<Text> {
  outcome = run_command("{inputs} {options}")
  expect outcome.exit_code == 0
  outcome.stdout.lines()[1..].map(line => "{line}")
}

pub fn refusal(exit_code: u8, message: Str) -> CommandResult {
  CommandResult { exit_code, stderr: "completeness: {message}\n" }
}

pub fn gap_refusal(before: Str, after: Str) -> CommandResult {
  refusal(
    1,
    "catalog: there are no rows between {before} and {after}, which are more than 365 days apart, "
      + "so give both --from and --through to say which days it covers",
  )
}

const usual = inputs + " " + eight_years

fn with_tool(scene: fn()) { with_files(Files {}, scene) }

const sample_report: [u8] = embed "end_to_end/reports/sample_report.txt"

test "the whole report" with scenarios {
  with_tool(() => {
    write_file("catalog", sample_catalog())
    expect run_command(usual) == CommandResult { stdout: sample_report.utf8_lossy() }
  })
}

test "the counts as CSV, with the summary kept apart" with scenarios {
  with_tool(() => {
    write_file("catalog", header + rows("2020-01-01", -30, [-1, 2, 2]))
    outcome = run_command(inputs + " --csv counts")
    expect outcome.stderr.starts_with("Counted 3 of 3 events")
    expect outcome.stdout.lines() == [
      "segment,depth_km,from,through,mag,exactly,at_least",
      "North,<70,2020-01-01,2020-01-01,-0.1,1,3",
      "North,<70,2020-01-01,2020-01-01,0.0,0,2",
      "North,<70,2020-01-01,2020-01-01,0.1,0,2",
      "North,<70,2020-01-01,2020-01-01,0.2,2,2",
    ]
  })
}

test "the periods on each side of an empty one are compared" with scenarios {
  with_tool(() => {
    write_file("catalog", sample_catalog())
    write_file("changes", "date\n2002-01-01\n2004-01-01\n")
    output = run_command(usual + " --csv comparisons").stdout
    expect output.lines()[1..] == [
      "North,all,2000-01-01,2002-01-01,,,,,,,not compared",
      "North,all,2002-01-01,2004-01-01,4.2,63,63,31.52,15.75,0.0002,fell",
      "Center,all,2000-01-01,2002-01-01,,,,,,,not compared",
      "Center,all,2000-01-01,2004-01-01,4.2,63,126,31.48,31.50,1.0000,no clear change",
      "South,all,2000-01-01,2002-01-01,,,,,,,not compared",
      "South,all,2002-01-01,2004-01-01,,,,,,,not compared",
    ]
  })
}

test "each of three periods is compared with the one before it" with scenarios {
  with_tool(() => {
    write_file("changes", "date\n2002-01-01\n2004-01-01\n")
    write_file("catalog", sample_catalog() + rows("2000-01-01", -25, ideal(100, 50)))
    output = run_command(usual + " --csv comparisons").stdout
    expect output.lines()[1..3] == [
      "North,all,2000-01-01,2002-01-01,5.2,63,6,31.48,3.00,0.0000,fell",
      "North,all,2002-01-01,2004-01-01,4.2,63,63,31.52,15.75,0.0002,fell",
    ]
  })
}

test "the margin and the fewest events can be chosen" with scenarios {
  with_tool(() => {
    write_file("catalog", sample_catalog())
    output = run_command(usual + " --csv periods --margin 0 --min-events 101").stdout
    expect output.lines()[1..3] == [
      "North,all,2000-01-01,2003-12-31,100,,,,,,,,too few events",
      "North,all,2004-01-01,2007-12-31,1000,3.0,1000,1.00,0.032,3.0,250.00,7.91,",
    ]
  })
}

test "plenty of events that don't decline get a note, and no slope" with scenarios {
  with_tool(() => {
    write_file(
      "catalog",
      header
        + rows("2001-01-01", -25, List.filled(99, Magnitude(40)))
        + rows("2001-01-01", -25, List.filled(100, Magnitude(30))),
    )
    output = run_command(usual + " --csv periods").stdout
    expect output.lines()[1]
      == "North,all,2000-01-01,2003-12-31,199,,,,,,,,too few events decline steadily"
  })
}

test "bad input exits with 1, and prints no report" with scenarios {
  with_tool(() => {
    write_file("catalog", header + "2020-01-01,0,0,1,2\n2020-01-01,0,0,1,big\n")
    expect run_command(inputs)
      == refusal(1, `catalog: line 3: expected a magnitude from -5.0 to 9.9, but found "big"`)
    expect run_command("- --segments segments --changes changes", input: header)
      == refusal(1, "catalog: there are no events to count")

    write_file("changes", "2004-01-01\n")
    expect run_command(inputs) == refusal(1, "changes: the header has no column named date")
    write_file("segments", "name,south,north,west,east\nA,0,2,0,2\nB,1,3,1,3\n")
    expect run_command(inputs) == refusal(1, "segments: line 3: this box overlaps one of A")
  })
}

test "a note may be in Latin-1, but a segment's name is a mistake on its line" with scenarios {
  with_tool(() => {
    write_file("catalog", sample_catalog())
    write_file("changes", concat(["date,note\n2004-01-01,nueva estaci", [0xf3], "n\n"]))
    expect run_command(usual) == CommandResult { stdout: sample_report.utf8_lossy() }

    write_file("segments", concat(["name,south,north,west,east\nAys", [0xe9], "n,0,1,0,1\n"]))
    expect run_command(usual) == refusal(1, "segments: name: isn't UTF-8 text, on line 2")
  })
}

test "no bytes in another column of any file change the report, unless they follow a ditto mark" (
  note: List<u8>,
) with scenarios {
  with_tool(() => {
    write_file("catalog", header + "2003-01-01,-25,-71,30,4\n2005-01-01,-25,-71,30,5\n")
    expected = run_command(usual)
    expect expected.stdout.starts_with("Counted 2 of 2")

    cell = concat(["\"", note.replace("\"", "\"\""), "\""])
    for name in ["catalog", "segments", "changes"] {
      text = read_file(name) else panic("it was written")
      var annotated = List<u8>()
      for at, line in text.lines() {
        annotated.extend(concat([line, ",", if at == 0 { "note".bytes } else { cell[..] }, "\n"]))
      }

      write_file(name, annotated)
      if note is [',' | '\n', ..] | ['\r', '\n', ..] and note.has('\n') {
        expect run_command(usual) == refusal(1, "{name}: line 2: {ditto_reason}")
        write_file(name, text)
      } else {
        expect run_command(usual) == expected
      }
    }
  })
}

test "a missing file or a wrong option exits with 2" with scenarios {
  with_tool(() => {
    expect run_command(inputs) == refusal(2, `"catalog": no such file or folder`)
    write_file("catalog", header + "2020-01-01,0,0,1,2\n")
    expect run_command(inputs + " --from 2020-01-02 --through 2020-01-01")
      == refusal(2, "--from is after --through")
    for option in [
      "--depths 9,8", "--min-events 1", "--margin 0.25", "--margin=-1", "--from 2020",
    ] {
      expect run_command("{inputs} {option}").exit_code == 2
    }
  })
}

test "a reader that goes away ends the tool with 141" with scenarios {
  with_tool(() => {
    write_file("catalog", header + "2020-01-01,0,0,1,2\n")
    process = start_command(inputs)
    process.close_output()
    expect process.wait_for_exit(1m) == 141
  })
}

// The catalog has these rows, and Maule is the only segment.
fn write_maule(changes: [Str], catalog_rows: [Str]) {
  write_file("segments", "name,south,north,west,east\nMaule,-38,-30,-75,-70\n")
  write_file("changes", "date\n" + changes.map(day => "{day}\n").join(""))
  write_file("catalog", header + catalog_rows.map(row => "{row}\n").join(""))
}

test "a period with no event at or above min_mag has the error of one" with scenarios {
  steps = [0, 0, 0, 0, 0, 0, 1, 1, 1, 1, 1, 2, 2, 2, 2, 3, 3, 3, 4, 4, 5, 5, 6, 6, 7, 8, 9, 11, 13]
  var text = ""
  for (year, days_apart, smallest) in [(2000, 12, 40), (2001, 3, 20)] {
    start = Date { year, month: 1, day: 1 }.day_number()
    for at, step in steps {
      magnitude = magnitudes.format(Magnitude(smallest + step))
      text.add("{date(start + at * days_apart)},-35,-72,20,{magnitude}\n")
    }
  }

  with_tool(() => {
    write_maule(["2001-01-01"], text.lines())
    options = "--depths none --from 2000-01-01 --through 2001-03-31 --min-events 10 --csv periods"
    expect table_rows(options) == [
      "Maule,all,2000-01-01,2000-12-31,29,4.2,18,1.16,0.273,4.2,17.96,4.23,",
      "Maule,all,2001-01-01,2001-03-31,29,2.2,18,1.16,0.273,4.2,0.00,4.06,",
    ]
  })
}

fn with_windows(scene: fn()) {
  with_tool(() => {
    write_file("windows", "mag,km,days\n7,150,100\n4,30,10\n5.0,40,30\n")
    scene()
  })
}

test "with windows, a mistake in a file exits with 1, and a missing file with 2" with scenarios {
  with_windows(() => {
    expect run_command(windowed) == refusal(2, `"catalog": no such file or folder`)
    write_maule([], ["2010-03-01,-35,-72,20,5.0", "2010-03-01,-35,-72,20,big"])
    expect run_command(windowed)
      == refusal(1, `catalog: line 3: expected a magnitude from -5.0 to 9.9, but found "big"`)
    write_maule([], ["2010-03-01,-35,-72,20,5.0", "2012-03-01,-35,-72,20,5.0"])
    expect run_command(windowed) == gap_refusal("2010-03-01", "2012-03-01")

    write_maule([], ["2010-03-01,-35,-72,20,5.0"])
    write_file("windows", "mag,km,days\n5,40,30\n4,30,10\n5.0,50,30\n")
    expect run_command(windowed) == refusal(1, "windows: line 4: an earlier row has this mag")
    expect run_command("{inputs} --windows gone") == refusal(2, `"gone": no such file or folder`)
  })
}

// A year of events, from the largest down. `counts` has how many there are of each tenth from
// `smallest` up.
fn year_of(year: Int, latitude: Int, smallest: Int, counts: [Int]) -> Text {
  start = Date { year, month: 1, day: 1 }.day_number()
  var lines = List<Text>()
  for step, count in reverse counts {
    magnitude = magnitudes.format(Magnitude(smallest + step))
    for _ in 0..count {
      lines.push("{date(start + lines.size * 37 % 360)},{latitude},-71,20,{magnitude}\n")
    }
  }

  lines.join("")
}

// North is steady, and its network's cutoff goes from 3.2 in 2021 to 3.0 in this year.
fn north_improving_in(year: Int) -> Text {
  year_of(2021, -22, 32, [5, 3, 2, 2, 1, 0, 0, 1])
    + year_of(year, -22, 30, [13, 7, 5, 4, 2, 1, 1, 0, 0, 1])
}

const north_box = "name,south,north,west,east\nNorth,-25,-20,-72,-70\n"
const from_2021 = "--depths none --min-events 10 --margin 0 --from 2021-01-01"
const two_years = from_2021 + " --through 2022-12-31"

fn write_north(more_rows: Str = "") {
  write_file("segments", north_box)
  write_file("changes", "date\n2022-01-01\n")
  write_file("catalog", header + north_improving_in(2022) + more_rows)
}

// South's cutoff stays at 3.0, and its activity rises.
fn write_north_and_south() {
  write_north(
    year_of(2021, -33, 30, [4, 3, 2, 1, 1, 0, 1])
      + year_of(2022, -33, 30, [26, 16, 10, 7, 4, 3, 1, 1, 1, 0, 1])
  )
  write_file("segments", north_box + "South,-35,-30,-72,-70\n")
}

const min_mag_two_segments: [u8] = embed "end_to_end/reports/min_mag_two_segments.txt"

test "--min-mag gives segments with different cutoffs their rates from one magnitude"
    with scenarios {
  with_tool(() => {
    write_north_and_south()
    expect run_command("{inputs} {two_years} --min-mag 3.2")
      == CommandResult { stdout: min_mag_two_segments.utf8_lossy() }
  })
}

test "--min-mag gives way to a higher cutoff, in just that segment" with scenarios {
  with_tool(() => {
    write_north_and_south()
    expect table_rows("{two_years} --min-mag 3.1 --csv periods") == [
      "North,all,2021-01-01,2021-12-31,14,3.2,14,2.00,0.538,3.2,14.01,3.74,",
      "North,all,2022-01-01,2022-12-31,34,3.0,34,2.03,0.352,3.2,14.01,3.74,",
      "South,all,2021-01-01,2021-12-31,12,3.0,12,2.04,0.595,3.1,8.01,2.83,",
      "South,all,2022-01-01,2022-12-31,70,3.0,70,2.01,0.242,3.1,44.03,6.64,",
    ]
    expect table_rows("{two_years} --min-mag 3.1 --csv comparisons") == [
      "North,all,2021-01-01,2022-01-01,3.2,14,14,14.01,14.01,1.0000,no clear change",
      "South,all,2021-01-01,2022-01-01,3.1,8,44,8.01,44.03,0.0000,rose",
    ]
  })
}

test "--min-mag goes by rounded magnitudes" with scenarios {
  with_tool(() => {
    write_north("2021-06-01,-22,-71,20,3.45\n2021-06-02,-22,-71,20,3.44\n")
    expect table_rows("{two_years} --csv periods --min-mag 3.5") == [
      "North,all,2021-01-01,2021-12-31,16,3.2,16,1.91,0.481,3.5,5.00,2.24,",
      "North,all,2022-01-01,2022-12-31,34,3.0,34,2.03,0.352,3.5,3.00,1.73,",
    ]
  })
}

const min_mag_no_events: [u8] = embed "end_to_end/reports/min_mag_no_events.txt"

test "a --min-mag above every event gives rates of zero, and no clear change" with scenarios {
  with_tool(() => {
    write_north()
    expect run_command("{inputs} {two_years} --min-mag 6")
      == CommandResult { stdout: min_mag_no_events.utf8_lossy() }
  })
}

const min_mag_no_cutoff: [u8] = embed "end_to_end/reports/min_mag_no_cutoff.txt"

test "--min-mag gives no rate to a period with no cutoff" with scenarios {
  with_tool(() => {
    write_file("segments", north_box)
    write_file("changes", "date\n2022-01-01\n2023-01-01\n")
    few = year_of(2022, -22, 35, [1, 0, 0, 0, 0, 1, 0, 0, 0, 1])
    write_file("catalog", header + north_improving_in(2023) + few)
    expect run_command("{inputs} {from_2021} --through 2023-12-31 --min-mag 3.4")
      == CommandResult { stdout: min_mag_no_cutoff.utf8_lossy() }
  })
}

const min_mag_windows: [u8] = embed "end_to_end/reports/min_mag_windows.txt"

test "with windows, --min-mag counts independent events on unpaused days" with scenarios {
  with_tool(() => {
    write_north(
      "2022-05-10,-24.9,-71,20,3.6\n2022-05-10,-25.1,-71,20,4.5\n2022-05-12,-24.9,-71,20,3.5\n"
    )
    write_file("windows", "mag,km,days\n4,30,10\n")
    expect run_command("{windowed} {two_years} --pause-mag 4.5 --min-mag 3.4")
      == CommandResult { stdout: min_mag_windows.utf8_lossy() }
  })
}

test "--min-mag leaves the counts table whole" with scenarios {
  with_tool(() => {
    write_north()
    counts = table_rows("{two_years} --csv counts --min-mag 3.6")
    expect counts.size == 18 and counts[0] == "North,all,2021-01-01,2021-12-31,3.2,5,14"
    expect counts == table_rows("{two_years} --csv counts")
  })
}

test "--min-mag needs whole tenths within the range" with scenarios {
  with_tool(() => {
    write_north()
    expect run_command("--help").stdout.contains("--min-mag MAG")
    for value in ["-5.0", "9.9", "0", "4.50"] {
      expect run_command("{inputs} --min-mag {value}").exit_code == 0
    }

    for value in ["-5.1", "10", "4.25", "9.94", "big", "none", "nan", "99999999999999999999"] {
      outcome = run_command("{inputs} --min-mag {value}")
      expect outcome.exit_code == 2 and outcome.stdout == ""
      expect outcome.stderr.lines()[0].contains("--min-mag")
    }
  })
}

// The lines of a CSV table, with * for each value that goes with the rates.
fn apart_from_rates(table: Str) -> List<Text> {
  of_rates = "min_mag independent rate rate_error n_before n_after rate_before rate_after p verdict"
  headings = table.lines()[0].split(',').list()
  table.lines().map(line => {
    var kept = ""
    for at, cell in line.split(',').list() {
      kept.add(if cell != "" and of_rates.words().has(headings[at]) { "*," } else { "{cell}," })
    }

    kept
  })
}

test "--min-mag changes nothing but the rates" (seed: u32) with scenarios {
  var rng = random.new(seed)
  catalog_rows = ideal(300, 30).map(event => {
    place = "{pick(edit rng, ["-25", "-29.9", "-30.2", "35"])},-71,{pick(edit rng, ["30", "30", "30", ""])}"
    "{date(12_000 + rng.below(800))},{place},{magnitudes.format(event)}\n"
  })

  start = pick(edit rng, [inputs, windowed + " --pause-mag 4.5"])
  min_mag = magnitudes.format(Magnitude(pick(edit rng, [-50, 30, 31, 33, 36, 41, 46, 60, 99])))
  with_windows(() => {
    write_file("catalog", header + catalog_rows.join(""))
    for table in report.Table.all {
      command = "{start} --min-events 10 --margin 0 --csv {table.name}"
      (before, after) = (run_command(command), run_command("{command} --min-mag {min_mag}"))
      if table is :counts | :pauses {
        expect after == before
      } else {
        expect after.exit_code == 0 and after.stderr == before.stderr
        expect apart_from_rates(after.stdout) == apart_from_rates(before.stdout)
      }
    }
  })
}

const north_and_south_boxes = north_box + "South,-35,-31,-72,-70\n"

fn write_two_years(catalog: [u8], segments: Str) {
  write_file("catalog", catalog)
  write_file("segments", segments)
  write_file("changes", "date\n2022-01-01\n")
  write_file("windows", "mag,km,days\n3,20,10\n4,30,30\n")
}

const crowded_catalog: [u8] = embed "end_to_end/catalogs/crowded_windows.csv"
const crowded_report: [u8] = embed "end_to_end/reports/crowded_windows.txt"

test "a fault whose rate triples isn't said to have fallen when its windows are crowded"
    with scenarios {
  with_tool(() => {
    write_two_years(crowded_catalog, north_box)
    expect run_command("{windowed} {two_years}")
      == CommandResult { stdout: crowded_report.utf8_lossy() }
  })
}

const two_rises: [u8] = embed "end_to_end/catalogs/two_rises.csv"

test "a rise stands only if the counts with aftershocks included show it too" with scenarios {
  with_tool(() => {
    write_two_years(two_rises, north_and_south_boxes)
    expect table_rows("--windows windows {two_years} --csv comparisons") == [
      "North,all,2021-01-01,2022-01-01,3.1,20,44,20.01,44.03,0.0037,rose",
      "South,all,2021-01-01,2022-01-01,3.0,19,52,19.01,52.04,0.0001,depends on aftershocks",
    ]
  })
}

const small_events_report: [u8] = embed "end_to_end/reports/small_events.txt"

test "a change that's only among the small events isn't a rise or a fall" with scenarios {
  catalog = header
    + year_of(2021, -22, 30, [7, 5, 4, 5, 1, 1, 3, 0, 1, 0, 1, 2, 0, 4, 2])
    + year_of(2021, -22, 50, [2, 1, 0, 0, 0, 0, 0, 0, 1])
    + year_of(2022, -22, 30, [22, 12, 10, 11, 4, 3, 6, 3, 0, 2, 3, 2, 1, 0, 1])
    + year_of(2021, -33, 30, [21, 11, 12, 9, 7, 5, 3, 0, 1, 2, 4, 0, 2, 1, 0, 1, 0, 1])
    + year_of(2022, -33, 30, [8, 4, 2, 2, 2, 4, 1, 1, 1, 3, 2, 4])
    + year_of(2022, -33, 47, [1, 0, 2, 0, 1, 1, 0, 0, 0, 0, 1])

  with_tool(() => {
    write_two_years(catalog, north_and_south_boxes)
    expect run_command("{inputs} {two_years}")
      == CommandResult { stdout: small_events_report.utf8_lossy() }
  })
}

// North's large events lean the other way, but too little. South's do, but they rose too.
test "a rise stands unless the large events both lack it and lean against it" with scenarios {
  catalog = header
    + year_of(2021, -22, 30, [6, 4, 4, 4, 3, 4, 1, 1, 3, 1, 0, 1, 0, 1, 2, 0, 0, 0, 2, 1])
    + year_of(2021, -22, 62, [1, 0, 0, 0, 0, 0, 0, 1])
    + year_of(2022, -22, 30, [20, 12, 11, 3, 10, 5, 3, 1, 4, 5, 1, 1, 2, 0, 0, 1, 0, 1])
    + year_of(2021, -33, 30, [3, 1, 1, 1, 0, 1, 0, 2, 2])
    + year_of(2021, -33, 47, [1, 1, 1, 0, 1, 0, 0, 0, 1, 0, 1, 0, 1, 0, 0, 0, 0, 1, 0, 1])
    + year_of(2022, -33, 30, [46, 32, 19, 19, 13, 13, 13, 11, 3, 6])
    + year_of(2022, -33, 40, [3, 4, 7, 2, 1, 0, 0, 1, 1, 2, 2, 0, 0, 0, 0, 1, 1])

  with_tool(() => {
    write_two_years(catalog, north_and_south_boxes)
    expect table_rows("{two_years} --csv comparisons") == [
      "North,all,2021-01-01,2022-01-01,3.0,40,80,40.03,80.05,0.0003,rose",
      "South,all,2021-01-01,2022-01-01,3.0,20,200,20.01,200.14,0.0000,rose",
    ]
  })
}

test "a period that can't be compared still has a row" with scenarios {
  catalog = header
    + year_of(2021, -22, 32, [1, 0, 0, 0, 1, 0, 1])
    + year_of(2022, -22, 30, [7, 5, 1, 4, 2, 1, 1, 0, 1, 1, 0, 0, 0, 0, 0, 0, 0, 0, 1])
    + year_of(2023, -22, 30, [1, 0, 0, 0, 1])
    + year_of(2024, -22, 30, [2, 3, 3, 3, 3, 2, 1, 1, 2, 2, 1, 1, 0, 1])
    + year_of(2024, -22, 54, [1])

  with_tool(() => {
    write_file("catalog", catalog)
    write_file("segments", north_and_south_boxes)
    write_file("changes", "date\n2022-01-01\n2023-01-01\n2024-01-01\n")
    expect table_rows("{from_2021} --through 2024-12-31 --csv comparisons") == [
      "North,all,2021-01-01,2022-01-01,,,,,,,not compared",
      "North,all,2022-01-01,2023-01-01,,,,,,,not compared",
      "North,all,2022-01-01,2024-01-01,3.4,7,15,7.00,14.97,0.1355,no clear change",
      "South,all,2021-01-01,2022-01-01,,,,,,,not compared",
      "South,all,2022-01-01,2023-01-01,,,,,,,not compared",
      "South,all,2023-01-01,2024-01-01,,,,,,,not compared",
    ]
  })
}

const ditto_reason = "a quote that looks like a ditto mark opens a cell of several lines"
const noted_header = "time,latitude,longitude,depth,mag,note,net\n"

test "ditto marks among the changes don't lose a change" with scenarios {
  with_tool(() => {
    write_north()
    write_file("changes", "date,note\n2021-03-01,new stations\n2021-05-01,\"\n2021-09-01,\"\n")
    expect run_command(inputs) == refusal(1, "changes: line 3: {ditto_reason}")
  })
}

test "ditto marks in the catalog don't swallow rows" with scenarios {
  catalog = noted_header
    + "2021-01-01,-22,-71,20,3.9,felt,guc\n"
    + "2021-02-01,-22,-71,20,3.8,felt,guc\n"
    + "2021-03-01,-22,-71,20,3.9,\",guc\n"
    + "2021-04-01,-22,-71,20,3.8,,guc\n"
    + "2021-05-01,-22,-71,20,3.9,\",guc\n"
    + "2021-06-01,-22,-71,20,3.8,,guc\n"

  with_tool(() => {
    write_file("catalog", catalog)
    expect run_command(inputs) == refusal(1, "catalog: line 4: {ditto_reason}")
  })
}

test "other quoted cells are read, even over several lines" with scenarios {
  catalog = noted_header
    + "2021-01-01,-22,-71,20,3.9,\"felt in\nCalama\",guc\n"
    + "2021-02-01,-22,-71,20,3.8,\"\"\"\",guc\n"
    + "2021-03-01,-22,-71,20,3.9,\", Chile\",guc\n"
    + "2021-04-01,-22,-71,20,3.8,\"\",guc\n"
    + "2021-05-01,-22,-71,20,3.9,\"\"\"\",guc\n"

  with_tool(() => {
    write_file("catalog", catalog)
    write_file("changes", "date,note\n2021-04-01,\"new\nstations\"\n")
    expect table_rows("--depths none --csv counts") == [
      "North,all,2021-01-01,2021-03-31,3.8,1,3",
      "North,all,2021-01-01,2021-03-31,3.9,2,2",
      "North,all,2021-04-01,2021-05-01,3.8,1,2",
      "North,all,2021-04-01,2021-05-01,3.9,1,1",
    ]
  })
}

const harmless_notes: [Str; 7] = [
  "felt", "\"\"", "\"\"\"\"", "\", Chile\"", "\"a\nb\"", "\"\"\",\n\"", "\"\ra\r\n\"",
]

// The file's lines, with a column of notes at either end.
fn annotated(text: Str, notes: [Str], is_first: Bool, ending: Str) -> List<Text> {
  lines = text.lines()
  List.filled_by(lines.size, at => {
    if is_first { "{notes[at]},{lines[at]}{ending}" } else { "{lines[at]},{notes[at]}{ending}" }
  })
}

test "in any file, the first ditto mark is named, and no row is lost without one" (seed: u32)
    with scenarios {
  var rng = random.new(seed)
  files: List<(Str, Text)> = [
    // It has enough rows for vector code to read most of them.
    ("catalog", header + rows("2003-01-01", -25, ideal(60, 40))),
    ("segments", north_and_south_boxes + "Far,0,1,0,1\n"),
    ("changes", "date\n2002-01-01\n2004-01-01\n2006-01-01\n"),
    ("windows", "mag,km,days\n3,20,10\n4,30,30\n5,40,90\n"),
  ]

  (name, text) = pick(edit rng, files[..3 + rng.below(2)] + files[..1])
  command = if name == "windows" or rng.below(2) == 0 { windowed } else { inputs }
  (is_first, ending) = (rng.below(2) == 0, pick(edit rng, ["\n", "\r\n"]))
  var notes = text.lines().map(_ => {
    pick(edit rng, if rng.below(4) == 0 { harmless_notes[..] } else { harmless_notes[..1] })
  })

  with_tool(() => {
    for (each_name, each_text) in files { write_file(each_name, each_text) }
    expected = run_command(command)
    expect expected.exit_code == 0
    write_file(name, annotated(text, notes, is_first, ending).join(""))
    expect run_command(command) == expected

    // The header's note may be one too, and a later note may have quotes of its own.
    first = rng.below(notes.size - 1)
    notes[first] = "\""
    notes[first + 1 + rng.below(notes.size - first - 1)] = "\""
    lines = annotated(text, notes, is_first, ending)
    write_file(name, lines.join(""))
    line = 1 + lines[..first].sum(each => each.count("\n"))
    expect run_command(command) == refusal(1, "{name}: line {line}: {ditto_reason}")
  })
}
