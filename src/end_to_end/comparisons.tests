// Which periods are compared with which.
import server/scenarios { run_command }
import ../main { Files, inputs, table_rows, with_files }
import ../synthetic { ideal }
import ./made_up {
  changes_on, eight_years, from_2021, header, north_and_south_boxes, rows, sample_catalog, year_of,
}

test "each of three periods is compared with the one before it" with scenarios {
  catalog = sample_catalog() + rows("2000-01-01", -25, ideal(100, 50))
  with_files(Files { catalog, changes: changes_on(["2002-01-01", "2004-01-01"]) }, () => {
    output = run_command("{inputs} {eight_years} --csv comparisons").stdout
    expect output.lines()[1..3] == [
      "North,all,2000-01-01,2002-01-01,5.2,63,6,31.48,3.00,0.0000,fell",
      "North,all,2002-01-01,2004-01-01,4.2,63,63,31.52,15.75,0.0002,fell",
    ]
  })
}

test "the periods on each side of an empty one are compared" with scenarios {
  changes = changes_on(["2002-01-01", "2004-01-01"])
  with_files(Files { catalog: sample_catalog(), changes }, () => {
    output = run_command("{inputs} {eight_years} --csv comparisons").stdout
    expect output.lines()[1..] == [
      "North,all,2000-01-01,2002-01-01,,,,,,,not compared",
      "North,all,2002-01-01,2004-01-01,4.2,63,63,31.52,15.75,0.0002,fell",
      "Center,all,2000-01-01,2002-01-01,,,,,,,not compared",
      "Center,all,2000-01-01,2004-01-01,4.2,63,126,31.48,31.50,1.0000,no clear change",
      "South,all,2000-01-01,2002-01-01,,,,,,,not compared",
      "South,all,2002-01-01,2004-01-01,,,,,,,not compared",
    ]
  })
}

test "a period that can't be compared still has a row" with scenarios {
  catalog = header
    + year_of(2021, -22, 32, [1, 0, 0, 0, 1, 0, 1])
    + year_of(2022, -22, 30, [7, 5, 1, 4, 2, 1, 1, 0, 1, 1, 0, 0, 0, 0, 0, 0, 0, 0, 1])
    + year_of(2023, -22, 30, [1, 0, 0, 0, 1])
    + year_of(2024, -22, 30, [2, 3, 3, 3, 3, 2, 1, 1, 2, 2, 1, 1, 0, 1])
    + year_of(2024, -22, 54, [1])

  changes = changes_on(["2022-01-01", "2023-01-01", "2024-01-01"])
  with_files(Files { catalog, segments: north_and_south_boxes, changes }, () => {
    expect table_rows("{from_2021} --through 2024-12-31 --csv comparisons") == [
      "North,all,2021-01-01,2022-01-01,,,,,,,not compared",
      "North,all,2022-01-01,2023-01-01,,,,,,,not compared",
      "North,all,2022-01-01,2024-01-01,3.4,7,15,7.00,14.97,0.1355,no clear change",
      "South,all,2021-01-01,2022-01-01,,,,,,,not compared",
      "South,all,2022-01-01,2023-01-01,,,,,,,not compared",
      "South,all,2023-01-01,2024-01-01,,,,,,,not compared",
    ]
  })
}
