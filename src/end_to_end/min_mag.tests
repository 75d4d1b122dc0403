// --min-mag, which gives the rates from one magnitude.
import random
import server/scenarios { CommandResult, run_command }
import ../clusters { date }
import ../magnitudes { Magnitude }
import ../main { Files, inputs, table_rows, windowed, with_files }
import ../report
import ../samples { pick }
import ../synthetic { ideal }
import ./made_up {
  changes_on, from_2021, header, north_box, north_improving_in, two_years, year_of,
}

fn north(more_rows: Str = "") -> Files {
  catalog = header + north_improving_in(2022) + more_rows
  Files { catalog, segments: north_box, changes: changes_on(["2022-01-01"]) }
}

// South's cutoff stays at 3.0, and its activity rises.
fn north_and_south() -> Files {
  south = year_of(2021, -33, 30, [4, 3, 2, 1, 1, 0, 1])
    + year_of(2022, -33, 30, [26, 16, 10, 7, 4, 3, 1, 1, 1, 0, 1])
  Files { ..north(south), segments: north_box + "South,-35,-30,-72,-70\n" }
}

const min_mag_two_segments: [u8] = embed "reports/min_mag_two_segments.txt"

test "--min-mag gives segments with different cutoffs their rates from one magnitude"
    with scenarios {
  with_files(north_and_south(), () => {
    expect run_command("{inputs} {two_years} --min-mag 3.2")
      == CommandResult { stdout: min_mag_two_segments.utf8_lossy() }
  })
}

test "--min-mag gives way to a higher cutoff, in just that segment" with scenarios {
  with_files(north_and_south(), () => {
    expect table_rows("{two_years} --min-mag 3.1 --csv periods") == [
      "North,all,2021-01-01,2021-12-31,14,3.2,14,2.00,0.538,3.2,14.01,3.74,",
      "North,all,2022-01-01,2022-12-31,34,3.0,34,2.03,0.352,3.2,14.01,3.74,",
      "South,all,2021-01-01,2021-12-31,12,3.0,12,2.04,0.595,3.1,8.01,2.83,",
      "South,all,2022-01-01,2022-12-31,70,3.0,70,2.01,0.242,3.1,44.03,6.64,",
    ]
    expect table_rows("{two_years} --min-mag 3.1 --csv comparisons") == [
      "North,all,2021-01-01,2022-01-01,3.2,14,14,14.01,14.01,1.0000,no clear change",
      "South,all,2021-01-01,2022-01-01,3.1,8,44,8.01,44.03,0.0000,rose",
    ]
  })
}

test "--min-mag goes by rounded magnitudes" with scenarios {
  with_files(north("2021-06-01,-22,-71,20,3.45\n2021-06-02,-22,-71,20,3.44\n"), () => {
    expect table_rows("{two_years} --csv periods --min-mag 3.5") == [
      "North,all,2021-01-01,2021-12-31,16,3.2,16,1.91,0.481,3.5,5.00,2.24,",
      "North,all,2022-01-01,2022-12-31,34,3.0,34,2.03,0.352,3.5,3.00,1.73,",
    ]
  })
}

const min_mag_no_events: [u8] = embed "reports/min_mag_no_events.txt"

test "a --min-mag above every event gives rates of zero, and no clear change" with scenarios {
  with_files(north(), () => {
    expect run_command("{inputs} {two_years} --min-mag 6")
      == CommandResult { stdout: min_mag_no_events.utf8_lossy() }
  })
}

const min_mag_no_cutoff: [u8] = embed "reports/min_mag_no_cutoff.txt"

test "--min-mag gives no rate to a period with no cutoff" with scenarios {
  few = year_of(2022, -22, 35, [1, 0, 0, 0, 0, 1, 0, 0, 0, 1])
  catalog = header + north_improving_in(2023) + few
  changes = changes_on(["2022-01-01", "2023-01-01"])
  with_files(Files { catalog, segments: north_box, changes }, () => {
    expect run_command("{inputs} {from_2021} --through 2023-12-31 --min-mag 3.4")
      == CommandResult { stdout: min_mag_no_cutoff.utf8_lossy() }
  })
}

const min_mag_windows: [u8] = embed "reports/min_mag_windows.txt"

test "with windows, --min-mag counts independent events on unpaused days" with scenarios {
  sequence =
    "2022-05-10,-24.9,-71,20,3.6\n2022-05-10,-25.1,-71,20,4.5\n2022-05-12,-24.9,-71,20,3.5\n"
  with_files(Files { ..north(sequence), windows: "mag,km,days\n4,30,10\n" }, () => {
    expect run_command("{windowed} {two_years} --pause-mag 4.5 --min-mag 3.4")
      == CommandResult { stdout: min_mag_windows.utf8_lossy() }
  })
}

test "--min-mag leaves the counts table whole" with scenarios {
  with_files(north(), () => {
    counts = table_rows("{two_years} --csv counts --min-mag 3.6")
    expect counts.size == 18 and counts[0] == "North,all,2021-01-01,2021-12-31,3.2,5,14"
    expect counts == table_rows("{two_years} --csv counts")
  })
}

test "--min-mag needs whole tenths within the range" with scenarios {
  with_files(north(), () => {
    expect run_command("--help").stdout.contains("--min-mag MAG")
    for value in ["-5.0", "9.9", "0", "4.50"] {
      expect run_command("{inputs} --min-mag {value}").exit_code == 0
    }

    for value in ["-5.1", "10", "4.25", "9.94", "big", "none", "nan", "99999999999999999999"] {
      outcome = run_command("{inputs} --min-mag {value}")
      expect outcome.exit_code == 2 and outcome.stdout == ""
      expect outcome.stderr.lines()[0].contains("--min-mag")
    }
  })
}

// The lines of a CSV table, with * for each value that goes with the rates.
fn apart_from_rates(table: Str) -> List<Text> {
  of_rates = "min_mag independent rate rate_error n_before n_after rate_before rate_after p verdict"
  headings = table.lines()[0].split(',').list()
  table.lines().map(line => {
    var kept = ""
    for at, cell in line.split(',').list() {
      kept.add(if cell != "" and of_rates.words().has(headings[at]) { "*," } else { "{cell}," })
    }

    kept
  })
}

test "--min-mag changes nothing but the rates" (seed: u32) with scenarios {
  var rng = random.new(seed)
  catalog_rows = ideal(300, 30).map(event => {
    place = "{pick(edit rng, ["-25", "-29.9", "-30.2", "35"])},-71,{pick(edit rng, ["30", "30", "30", ""])}"
    "{date(12_000 + rng.below(800))},{place},{magnitudes.format(event)}\n"
  })

  start = pick(edit rng, [inputs, windowed + " --pause-mag 4.5"])
  min_mag = magnitudes.format(Magnitude(pick(edit rng, [-50, 30, 31, 33, 36, 41, 46, 60, 99])))
  with_files(Files { catalog: header + catalog_rows.join("") }, () => {
    for table in report.Table.all {
      command = "{start} --min-events 10 --margin 0 --csv {table.name}"
      (before, after) = (run_command(command), run_command("{command} --min-mag {min_mag}"))
      if table is :counts | :pauses {
        expect after == before
      } else {
        expect after.exit_code == 0 and after.stderr == before.stderr
        expect apart_from_rates(after.stdout) == apart_from_rates(before.stdout)
      }
    }
  })
}
