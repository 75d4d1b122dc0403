// When a rise or a fall is withheld, because it depends on aftershocks or on small events.
import server/scenarios { CommandResult, run_command }
import ../main { Files, inputs, table_rows, windowed, with_files }
import ./made_up { changes_on, header, north_and_south_boxes, north_box, two_years, year_of }

fn changing_in_2022(catalog: Str, segments: Str) -> Files {
  windows = "mag,km,days\n3,20,10\n4,30,30\n"
  Files { catalog, segments, changes: changes_on(["2022-01-01"]), windows }
}

const crowded_catalog: [u8] = embed "catalogs/crowded_windows.csv"
const crowded_report: [u8] = embed "reports/crowded_windows.txt"

test "a fault whose rate triples isn't said to have fallen when its windows are crowded"
    with scenarios {
  with_files(changing_in_2022(crowded_catalog.utf8_lossy(), north_box), () => {
    expect run_command("{windowed} {two_years}")
      == CommandResult { stdout: crowded_report.utf8_lossy() }
  })
}

const two_rises: [u8] = embed "catalogs/two_rises.csv"

test "a rise stands only if the counts with aftershocks included show it too" with scenarios {
  with_files(changing_in_2022(two_rises.utf8_lossy(), north_and_south_boxes), () => {
    expect table_rows("--windows windows {two_years} --csv comparisons") == [
      "North,all,2021-01-01,2022-01-01,3.1,20,44,20.01,44.03,0.0037,rose",
      "South,all,2021-01-01,2022-01-01,3.0,19,52,19.01,52.04,0.0001,depends on aftershocks",
    ]
  })
}

const small_events_report: [u8] = embed "reports/small_events.txt"

test "a change that's only among the small events isn't a rise or a fall" with scenarios {
  catalog = header
    + year_of(2021, -22, 30, [7, 5, 4, 5, 1, 1, 3, 0, 1, 0, 1, 2, 0, 4, 2])
    + year_of(2021, -22, 50, [2, 1, 0, 0, 0, 0, 0, 0, 1])
    + year_of(2022, -22, 30, [22, 12, 10, 11, 4, 3, 6, 3, 0, 2, 3, 2, 1, 0, 1])
    + year_of(2021, -33, 30, [21, 11, 12, 9, 7, 5, 3, 0, 1, 2, 4, 0, 2, 1, 0, 1, 0, 1])
    + year_of(2022, -33, 30, [8, 4, 2, 2, 2, 4, 1, 1, 1, 3, 2, 4])
    + year_of(2022, -33, 47, [1, 0, 2, 0, 1, 1, 0, 0, 0, 0, 1])

  with_files(changing_in_2022(catalog, north_and_south_boxes), () => {
    expect run_command("{inputs} {two_years}")
      == CommandResult { stdout: small_events_report.utf8_lossy() }
  })
}

// North's large events lean the other way, but too little. South's do, but they rose too.
test "a rise stands unless the large events both lack it and lean against it" with scenarios {
  catalog = header
    + year_of(2021, -22, 30, [6, 4, 4, 4, 3, 4, 1, 1, 3, 1, 0, 1, 0, 1, 2, 0, 0, 0, 2, 1])
    + year_of(2021, -22, 62, [1, 0, 0, 0, 0, 0, 0, 1])
    + year_of(2022, -22, 30, [20, 12, 11, 3, 10, 5, 3, 1, 4, 5, 1, 1, 2, 0, 0, 1, 0, 1])
    + year_of(2021, -33, 30, [3, 1, 1, 1, 0, 1, 0, 2, 2])
    + year_of(2021, -33, 47, [1, 1, 1, 0, 1, 0, 0, 0, 1, 0, 1, 0, 1, 0, 0, 0, 0, 1, 0, 1])
    + year_of(2022, -33, 30, [46, 32, 19, 19, 13, 13, 13, 11, 3, 6])
    + year_of(2022, -33, 40, [3, 4, 7, 2, 1, 0, 0, 1, 1, 2, 2, 0, 0, 0, 0, 1, 1])

  with_files(changing_in_2022(catalog, north_and_south_boxes), () => {
    expect table_rows("{two_years} --csv comparisons") == [
      "North,all,2021-01-01,2022-01-01,3.0,40,80,40.03,80.05,0.0003,rose",
      "South,all,2021-01-01,2022-01-01,3.0,20,200,20.01,200.14,0.0000,rose",
    ]
  })
}
