// Which periods get a cutoff, a slope and a rate.
import time { Date }
import server/scenarios { run_command }
import ../clusters { date }
import ../magnitudes { Magnitude }
import ../main { Files, inputs, table_rows, with_files }
import ./made_up {
  changes_on, eight_years, header, maule, north_box, rows, sample_catalog, year_of,
}

test "the margin and the fewest events can be chosen" with scenarios {
  with_files(Files { catalog: sample_catalog() }, () => {
    output = run_command("{inputs} {eight_years} --csv periods --margin 0 --min-events 101").stdout
    expect output.lines()[1..3] == [
      "North,all,2000-01-01,2003-12-31,100,,,,,,,,too few events",
      "North,all,2004-01-01,2007-12-31,1000,3.0,1000,1.00,0.032,3.0,250.00,7.91,",
    ]
  })
}

test "plenty of events that don't decline get a note, and no slope" with scenarios {
  catalog = header
    + rows("2001-01-01", -25, List.filled(99, Magnitude(40)))
    + rows("2001-01-01", -25, List.filled(100, Magnitude(30)))

  with_files(Files { catalog }, () => {
    output = run_command("{inputs} {eight_years} --csv periods").stdout
    expect output.lines()[1]
      == "North,all,2000-01-01,2003-12-31,199,,,,,,,,too few events decline steadily"
  })
}

test "a period with no event at or above min_mag has the error of one" with scenarios {
  steps = [0, 0, 0, 0, 0, 0, 1, 1, 1, 1, 1, 2, 2, 2, 2, 3, 3, 3, 4, 4, 5, 5, 6, 6, 7, 8, 9, 11, 13]
  var catalog: Text = header
  for (year, days_apart, smallest) in [(2000, 12, 40), (2001, 3, 20)] {
    start = Date { year, month: 1, day: 1 }.day_number()
    for at, step in steps {
      magnitude = magnitudes.format(Magnitude(smallest + step))
      catalog.add("{date(start + at * days_apart)},-35,-72,20,{magnitude}\n")
    }
  }

  with_files(Files { catalog, segments: maule, changes: changes_on(["2001-01-01"]) }, () => {
    options = "--depths none --from 2000-01-01 --through 2001-03-31 --min-events 10 --csv periods"
    expect table_rows(options) == [
      "Maule,all,2000-01-01,2000-12-31,29,4.2,18,1.16,0.273,4.2,17.96,4.23,",
      "Maule,all,2001-01-01,2001-03-31,29,2.2,18,1.16,0.273,4.2,0.00,4.06,",
    ]
  })
}

test "by default, 50 events at or above the cutoff give a slope, and 49 don't" with scenarios {
  start = Date { year: 2023, month: 1, day: 1 }.day_number()
  two_heaps = List.filled_by(101, at => {
    "{date(start + 3 * at)},-22,-71,20,{if at < 51 { "3.0" } else { "4.0" }}\n"
  })

  catalog = header
    + year_of(2021, -22, 30, [16, 13, 10, 9, 6, 5, 4, 3, 3, 2, 2, 1, 1, 1, 1, 0, 0, 1, 0, 0, 0, 1])
    + year_of(2022, -22, 30, [16, 13, 10, 8, 6, 5, 4, 4, 2, 2, 2, 1, 1, 1, 1, 0, 0, 1, 0, 0, 0, 1])
    + two_heaps.join("")

  changes = changes_on(["2022-01-01", "2023-01-01"])
  with_files(Files { catalog, segments: north_box, changes }, () => {
    expect table_rows("--from 2021-01-01 --through 2023-12-31 --csv periods") == [
      "North,<70,2021-01-01,2021-12-31,79,3.2,50,1.01,0.143,3.2,50.03,7.08,",
      "North,<70,2022-01-01,2022-12-31,78,,,,,,,,too few events",
      "North,<70,2023-01-01,2023-12-31,101,,,,,,,,too few events decline steadily",
      "North,70-300,2021-01-01,2021-12-31,0,,,,,,,,too few events",
      "North,70-300,2022-01-01,2022-12-31,0,,,,,,,,too few events",
      "North,70-300,2023-01-01,2023-12-31,0,,,,,,,,too few events",
      "North,>=300,2021-01-01,2021-12-31,0,,,,,,,,too few events",
      "North,>=300,2022-01-01,2022-12-31,0,,,,,,,,too few events",
      "North,>=300,2023-01-01,2023-12-31,0,,,,,,,,too few events",
    ]
  })
}
