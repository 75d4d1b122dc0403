// The days on which a great earthquake pauses the segments near it.
import server/scenarios { CommandResult, read_file, run_command }
import ../main { Files, inputs, refusal, table_rows, windowed, with_files }
import ./made_up {
  catalog_of, changes_on, header, in_2010, maule, north_box, segments_header, two_years, year_of,
}

fn great_earthquakes() -> Files {
  catalog = catalog_of([
    "2010-03-11T14:39:44Z,-34.3,-71.9,11,7.0",
    "2010-02-27T06:34:11Z,-36.1,-72.9,23,8.8",
    "2010-02-27T08:01:23Z,-36.5,-73,35,6.0",
    "2010-02-28T00:00:00Z,-37.9,-70.1,150,3.0",
    "2010-02-28T00:00:00Z,-31,-71,20,3.0",
    "2010-04-01T00:00:00Z,-31,-71,20,",
    "2010-06-19T23:59:59Z,-31,-71,20,3.1",
    "2010-06-20T00:00:00Z,-31,-71,20,3.2",
    "2010-12-01T00:00:00Z,-17,-179.5,550,7.2",
    "2009-01-01T00:00:00Z,-36,-72,20,7.5",
    "2009-10-01T00:00:00Z,-31,-71,20,7.1",
  ])

  segments =
    segments_header + "Maule,-38,-34,-75,-70\nIllapel,-34,-30,-75,-70\nFiji,-20,-15,178,180\n"
  Files { catalog, segments, changes: changes_on(["2010-04-01", "2010-06-01"]) }
}

const paused_periods: [u8] = embed "reports/paused_periods.txt"

test "paused days come off their periods, and their events are left out" with scenarios {
  with_files(great_earthquakes(), () => {
    expected = CommandResult { stdout: paused_periods.utf8_lossy() }
    options = "--segments segments --changes changes --windows windows --depths none {in_2010}"
    expect run_command("catalog {options}") == expected
    expect run_command("- {options}", input: read_file("catalog") else panic("it was written"))
      == expected
  })
}

test "the pauses as CSV, trimmed to the covered days" with scenarios {
  with_files(great_earthquakes(), () => {
    outcome = run_command("{windowed} {in_2010} --csv pauses")
    expect outcome.exit_code == 0 and outcome.stderr.contains("Left out on paused days: 3.")
    expect outcome.stdout.lines() == [
      "segment,date,mag,from,through",
      "Maule,2010-02-27,8.8,2010-02-28,2010-06-07",
      "Maule,2010-03-11,7.0,2010-03-12,2010-06-19",
      "Illapel,2009-10-01,7.1,2010-01-01,2010-01-09",
      "Illapel,2010-03-11,7.0,2010-03-12,2010-06-19",
      "Fiji,2010-12-01,7.2,2010-12-02,2010-12-31",
    ]

    expect table_rows("--windows windows {in_2010} --csv pauses --pause-mag none").is_empty()
    expect run_command("{inputs} --csv pauses") == refusal(2, "--csv pauses needs --windows")
  })
}

test "a day's pauses are listed from the largest, once for each event and segment" with scenarios {
  catalog = catalog_of([
    "2010-03-01,-35,-72,20,7.0",
    "2010-03-01,-35,-72,20,7.5",
    "2010-03-01,-36,-72,20,7.0",
  ])

  segments = segments_header + "Maule,-38,-35,-75,-70\nMaule,-35,-30,-75,-70\n"
  with_files(Files { catalog, segments, changes: changes_on([]) }, () => {
    expect table_rows("--windows windows {in_2010} --csv pauses")
      == ["7.5", "7.0", "7.0"].map(mag => "Maule,2010-03-01,{mag},2010-03-02,2010-06-09")
  })
}

test "--pause-mag needs --windows, and whole tenths within the range" with scenarios {
  catalog = catalog_of(["2010-03-01,-35,-72,20,5.0"])
  with_files(Files { catalog, segments: maule, changes: changes_on([]) }, () => {
    for value in ["7.5", "7.0", "none"] {
      expect run_command("{inputs} --pause-mag {value}")
        == refusal(2, "--pause-mag needs --windows")
    }

    for value in ["-5.0", "9.9", "7"] {
      expect run_command("{windowed} --pause-mag {value}").exit_code == 0
    }

    for value in ["-5.1", "10", "7.25", "big"] {
      expect run_command("{windowed} --pause-mag {value}")
        == refusal(2, "--pause-mag needs whole tenths from -5.0 to 9.9, such as 7.5, or none")
    }
  })
}

test "a period whose days are all paused says so" with scenarios {
  files = Files {
    catalog: header
      + year_of(2021, -22, 30, [4, 3, 3, 2, 2, 1, 1, 1, 0, 1, 0, 1, 0, 0, 0, 0, 1])
      + "2021-12-31,-24.9,-71,20,7.0\n2022-01-20,-22,-71,20,3.5\n2022-06-01,-22,-71,20,3.3\n",
    segments: north_box,
    changes: changes_on(["2022-01-01", "2022-03-01"]),
    windows: "mag,km,days\n4,30,20\n7,150,100\n",
  }

  with_files(files, () => {
    expect table_rows("--windows windows {two_years} --csv periods") == [
      "North,all,2021-01-01,2021-12-31,365,21,3.0,21,0.72,0.157,3.0,19,19.01,4.36,",
      "North,all,2022-01-01,2022-02-28,0,0,,,,,,,,,all days paused",
      "North,all,2022-03-01,2022-12-31,265,1,,,,,,,,,too few events",
    ]
  })
}
