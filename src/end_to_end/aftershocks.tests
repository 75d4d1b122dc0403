// Which events --windows takes for aftershocks, and keeping those out of the rates.
import random
import time { Date }
import server/scenarios { CommandResult, run_command, write_file }
import ../clusters { date }
import ../magnitudes { Magnitude }
import ../main { Files, inputs, windowed, with_files }
import ../samples { pick }
import ../synthetic { ideal }
import ./made_up { catalog_of, changes_on, header, in_2010, maule }

const window_edges: [u8] = embed "reports/window_edges.txt"

test "aftershocks go by UTC days, rounded magnitudes and the distance along the ground"
    with scenarios {
  catalog = catalog_of([
    "2010-03-01T12:00:00Z,-35,-72,20,4.95",
    "2010-03-01T01:00:00Z,-35,-72,20,3.0",
    "2010-02-28T23:59:59Z,-35,-72,20,3.1",
    "2010-03-31T23:59:59Z,-35,-72,200,3.2",
    "2010-03-31T21:00:00-03:00,-35,-72,20,3.3",
    "2010-03-05T00:00:00Z,-35.359,-72,20,3.4",
    "2010-03-05T00:00:00Z,-35.36,-72,20,3.5",
    "2010-08-01T01:00:00Z,-32,-71,20,4.0",
    "2010-08-01T02:00:00Z,-32,-71,20,4.0",
    "2010-08-11T00:00:00Z,-32,-71,20,4.04",
    "2010-08-21T00:00:00Z,-32,-71,20,3.9",
    "2010-08-22T00:00:00Z,-32,-71,20,3.8",
  ])

  with_files(Files { catalog, segments: maule, changes: changes_on([]) }, () => {
    expect run_command("{windowed} --depths none {in_2010}")
      == CommandResult { stdout: window_edges.utf8_lossy() }
  })
}

const causes_left_out: [u8] = embed "reports/causes_left_out.txt"

test "a row that's left out still has aftershocks, if it has a magnitude" with scenarios {
  catalog = catalog_of([
    "2009-12-25T00:00:00Z,-35,-72,20,5.5",
    "2010-01-10T00:00:00Z,-35,-72,20,3.0",
    "2010-04-01T00:00:00Z,-29.9,-72,20,5.0",
    "2010-04-02T00:00:00Z,-30.1,-72,20,3.1",
    "2010-07-01T00:00:00Z,-33,-72,,4.5",
    "2010-07-02T00:00:00Z,-33,-72,100,3.2",
    "2010-10-01T00:00:00Z,-33,-72,20,",
    "2010-10-02T00:00:00Z,-33,-72,20,3.3",
  ])

  with_files(Files { catalog, segments: maule, changes: changes_on([]) }, () => {
    expect run_command("{windowed} --depths 70 {in_2010}")
      == CommandResult { stdout: causes_left_out.utf8_lossy() }
  })
}

// Two steady years, and a magnitude 5 in the second with as many aftershocks as both have events.
fn two_years_with_sequence() -> Files {
  steps = [0, 0, 0, 0, 0, 0, 1, 1, 1, 1, 1, 2, 2, 2, 2, 3, 3, 3, 4, 4, 5, 5, 6, 7, 8, 9, 11]
  june = Date { year: 2010, month: 6, day: 1 }.day_number()
  var text = "2010-06-01,-36,-72,20,5.0\n"
  for year in [2009, 2010] {
    start = Date { year, month: 1, day: 1 }.day_number()
    for at, step in steps {
      magnitude = magnitudes.format(Magnitude(30 + step))
      number = (year - 2009) * steps.size + at
      text.add("{date(start + at * 13)},-31,-72,20,{magnitude}\n")
      text.add("{date(june + number % 2 * (number + 1) / 2)},-36.1,-72,20,{magnitude}\n")
    }
  }

  Files { catalog: header + text, segments: maule, changes: changes_on(["2010-01-01"]) }
}

const sequence_unpaused: [u8] = embed "reports/sequence_unpaused.txt"
const sequence_paused: [u8] = embed "reports/sequence_paused.txt"

test "a sequence isn't a rise, with or without a pause" with scenarios {
  with_files(two_years_with_sequence(), () => {
    options = "--depths none --from 2009-01-01 --through 2010-12-31 --min-events 10 --margin 0.0"
    expect run_command("{inputs} {options}").stdout.ends_with(" rose\n")
    for option in ["--pause-mag none", "--pause-mag 5.1"] {
      expect run_command("{windowed} {options} {option}")
        == CommandResult { stdout: sequence_unpaused.utf8_lossy() }
    }

    expect run_command("{windowed} {options} --pause-mag 5.0")
      == CommandResult { stdout: sequence_paused.utf8_lossy() }
  })
}

test "with windows, the order of the rows changes no table" (seed: u32) with scenarios {
  var rng = random.new(seed)
  var catalog_rows = ideal(150, 30).map(event => {
    place =
      "{pick(edit rng, ["-25", "-29.9", "-30", "-30.2"])},-71,{pick(edit rng, ["30", "30", ""])}"
    "{date(12_000 + rng.below(800))},{place},{magnitudes.format(event)}\n"
  })

  table = pick(edit rng, ["", " --csv counts", " --csv pauses"])
  command = "{windowed} --depths none --min-events 10 --margin 0 --pause-mag 4.5{table}"
  with_files(Files { catalog: header + catalog_rows.join("") }, () => {
    expected = run_command(command)
    expect expected.exit_code == 0
    rng.shuffle(edit catalog_rows)
    write_file("catalog", header + catalog_rows.join(""))
    expect run_command(command) == expected
  })
}
