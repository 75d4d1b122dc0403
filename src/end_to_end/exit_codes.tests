// What stops a run, with which message and exit code.
import server/scenarios { run_command, start_command, write_file }
import ../main { Files, gap_refusal, inputs, refusal, windowed, with_files }
import ./made_up { catalog_of, changes_on, header, maule, north_box }

test "bad input exits with 1, and prints no report" with scenarios {
  with_files(Files { catalog: header + "2020-01-01,0,0,1,2\n2020-01-01,0,0,1,big\n" }, () => {
    expect run_command(inputs)
      == refusal(1, `catalog: line 3: expected a magnitude from -5.0 to 9.9, but found "big"`)
    expect run_command("- --segments segments --changes changes", input: header)
      == refusal(1, "catalog: there are no events to count")

    write_file("changes", "2004-01-01\n")
    expect run_command(inputs) == refusal(1, "changes: the header has no column named date")
    write_file("segments", "name,south,north,west,east\nA,0,2,0,2\nB,1,3,1,3\n")
    expect run_command(inputs) == refusal(1, "segments: line 3: this box overlaps one of A")
  })
}

test "a missing file or a wrong option exits with 2" with scenarios {
  with_files(Files {}, () => {
    expect run_command(inputs) == refusal(2, `"catalog": no such file or folder`)
    write_file("catalog", header + "2020-01-01,0,0,1,2\n")
    expect run_command(inputs + " --from 2020-01-02 --through 2020-01-01")
      == refusal(2, "--from is after --through")
    for option in [
      "--depths 9,8", "--min-events 1", "--margin 0.25", "--margin=-1", "--from 2020",
    ] {
      expect run_command("{inputs} {option}").exit_code == 2
    }
  })
}

test "with windows, a mistake in a file exits with 1, and a missing file with 2" with scenarios {
  with_files(Files { segments: maule, changes: changes_on([]) }, () => {
    expect run_command(windowed) == refusal(2, `"catalog": no such file or folder`)
    write_file("catalog", catalog_of(["2010-03-01,-35,-72,20,5.0", "2010-03-01,-35,-72,20,big"]))
    expect run_command(windowed)
      == refusal(1, `catalog: line 3: expected a magnitude from -5.0 to 9.9, but found "big"`)
    write_file("catalog", catalog_of(["2010-03-01,-35,-72,20,5.0", "2012-03-01,-35,-72,20,5.0"]))
    expect run_command(windowed) == gap_refusal("2010-03-01", "2012-03-01")

    write_file("catalog", catalog_of(["2010-03-01,-35,-72,20,5.0"]))
    write_file("windows", "mag,km,days\n5,40,30\n4,30,10\n5.0,50,30\n")
    expect run_command(windowed) == refusal(1, "windows: line 4: an earlier row has this mag")
    expect run_command("{inputs} --windows gone") == refusal(2, `"gone": no such file or folder`)
  })
}

test "a reader that goes away ends the tool with 141" with scenarios {
  with_files(Files { catalog: header + "2020-01-01,0,0,1,2\n" }, () => {
    process = start_command(inputs)
    process.close_output()
    expect process.wait_for_exit(1m) == 141
  })
}

test "a mistake names its file, and the options are checked before any file" with scenarios {
  files = Files {
    catalog: catalog_of(["2021-03-01,-22,-71,20,3.0"]),
    segments: north_box + "South,-30,-24.9,-72,-70\n",
    changes: "2021-01-01\n",
    windows: "Mag, KM\n5,40\n",
  }

  with_files(files, () => {
    expect run_command("{inputs} --csv pauses") == refusal(2, "--csv pauses needs --windows")
    expect run_command(windowed) == refusal(1, "segments: line 3: this box overlaps one of North")
    write_file("segments", north_box)
    expect run_command(windowed) == refusal(1, "changes: the header has no column named date")
    write_file("changes", changes_on([]))
    expect run_command(windowed)
      == refusal(1, "windows: line 1: the header has no column named days")
  })
}
