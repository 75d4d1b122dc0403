// Rows with no depth or magnitude.
import random
import server/scenarios { CommandResult, run_command, write_file }
import ../clusters { date }
import ../main { Files, date_options, inputs, refusal, with_files }
import ../samples { pick }
import ./made_up { catalog_of, changes_on, eight_years, header, maule }

fn year_with_blanks() -> Files {
  catalog = catalog_of([
    "2000-01-05T10:00:00Z,-35,-72,,4.1",
    "2000-02-05T10:00:00Z,-35,-72,,3.9",
    "2000-03-05T10:00:00Z,-35,-72,20,4.0",
    "2000-04-05T10:00:00Z,10,-72,,4.0",
    "2000-07-05T10:00:00Z,-35,-72,100,3.5",
    "2000-09-01T00:00:00Z,-35,-72,20,",
    "2000-12-05T10:00:00Z,-35,-72,20,3.0",
  ])

  Files { catalog, segments: maule, changes: changes_on(["2000-05-01", "2000-09-01"]) }
}

const blanks_with_bands: [u8] = embed "reports/blanks_with_bands.txt"

test "the summary says which periods lost rows with no depth or magnitude" with scenarios {
  with_files(year_with_blanks(), () => {
    expect run_command("{inputs} --depths 70")
      == CommandResult { stdout: blanks_with_bands.utf8_lossy() }
  })
}

// So few days that rows are often on a change, and changes are often outside the covered days.
type Day = Int where 0 <= it <= 9
data Sample { day: Day, is_inside: Bool, has_depth: Bool, has_magnitude: Bool }

fn Sample.row(self) -> Text {
  latitude = if @is_inside { "-35" } else { "35" }
  (depth, magnitude) = (if @has_depth { "30" } else { "" }, if @has_magnitude { "4" } else { "" })
  "{date(@day)},{latitude},-71,{depth},{magnitude}\n"
}

test "the third line has each shown period's own lost rows, which add up to the second's" (
  drawn: List<Sample>,
  changes: List<Day>,
  from: Day?,
  through: Day?,
) with scenarios {
  first = (from else drawn.map(sample => sample.day).min()) else return
  last = (through else drawn.map(sample => sample.day).max()) else return
  if first > last { return }

  lost = drawn.filter(sample => {
    first <= sample.day <= last
      and sample.is_inside
      and not (sample.has_depth and sample.has_magnitude)
  })

  var parts = List<Text>(), start: Int = first
  for end in first + 1..=last + 1 {
    if end <= last and not changes.any(change => change == end) { continue }
    parts.push("{lost.count(sample => start <= sample.day < end)} from {date(start)}")
    start = end
  }

  files = Files {
    catalog: header + drawn.map(sample => sample.row()).join(""),
    changes: "date\n" + changes.map(day => "{date(day)}\n").join(""),
  }

  with_files(files, () => {
    outcome = run_command("{inputs} --csv counts{date_options(from, through)}")
    summary = outcome.stderr.lines()
    expect summary[1].ends_with(", {lost.size} with no depth or magnitude.")
    if lost.is_empty() {
      expect summary.size == 2
    } else {
      expect summary[2..] == ["No depth or magnitude, by period: {parts.join(", ")}."]
    }
  })
}

const blanks_without_bands: [u8] = embed "reports/blanks_without_bands.txt"

test "with no depth bands, a row with no depth is counted" with scenarios {
  with_files(year_with_blanks(), () => {
    expect run_command("{inputs} --depths none")
      == CommandResult { stdout: blanks_without_bands.utf8_lossy() }
  })
}

test "with no depth bands, a bad depth or a missing column still stops the run" with scenarios {
  with_files(Files { catalog: header + "2001-01-01,-35,-71,-99,4\n" }, () => {
    expect run_command("{inputs} {eight_years}")
      == refusal(1, `catalog: line 2: expected a depth from -10 to 1000 km, but found "-99"`)
    write_file("catalog", "time,latitude,longitude,mag\n2001-01-01,-35,-71,4\n")
    expect run_command("{inputs} {eight_years}")
      == refusal(1, "catalog: line 1: the header needs exactly one column named depth")
  })
}

test "with no depth bands, blanking any depths changes nothing" (seed: u32) with scenarios {
  var rng = random.new(seed), filled: Text = header, blanked: Text = header
  for _ in 0..1 + rng.below(40) {
    // A row on an edge, or with a no-break space, is read by slower code than the others.
    day = pick(edit rng, ["1999-12-31", "2003-12-31", "2004-01-01"])
    start = "{day},{pick(edit rng, [-25, -25, -30, 35])},-71"
    depth = pick(edit rng, ["-2.5", "0", "70", "650.25"])
    magnitude = pick(edit rng, ["", "-0.5", "4", "4.15", "4.3", "7"])
    filled.add("{start},{depth},{magnitude}\n")
    blanked.add("{start},{pick(edit rng, [depth, "", "", " ", "\"\"", "\u{a0}"])},{magnitude}\n")
  }

  command = "{inputs} {eight_years}" + pick(edit rng, ["", " --csv counts"])
  with_files(Files { catalog: filled }, () => {
    expected = run_command(command)
    expect expected.exit_code == 0
    write_file("catalog", blanked)
    expect run_command(command) == expected
  })
}
