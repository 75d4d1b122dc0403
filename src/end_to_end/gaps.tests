// The days that a catalog covers, and refusing one with a gap among its rows.
import random
import time { Date }
import server/scenarios { run_command }
import ../clusters { date }
import ../main { Files, date_options, gap_refusal, inputs, refusal, table_rows, with_files }
import ../samples { pick }
import ./made_up { catalog_of, changes_on, header, maule }

test "a stray date is refused, unless it's outside the dates" with scenarios {
  catalog = catalog_of([
    "2000-01-05T10:00:00Z,-35,-72,20,4.1",
    "1960-03-20T17:07:30Z,39.8,143.2,15,8.0",
    "2000-06-01T03:00:00Z,-35,-72,20,4.2",
    "2000-11-30T22:00:00Z,-35,-72,20,4.1",
  ])

  with_files(Files { catalog, segments: maule, changes: changes_on(["2000-06-01"]) }, () => {
    expect run_command(inputs) == gap_refusal("1960-03-20", "2000-01-05")
    expect table_rows("--from 2000-01-01 --csv counts") == [
      "Maule,<70,2000-01-01,2000-05-31,4.1,1,1",
      "Maule,<70,2000-06-01,2000-11-30,4.1,1,2",
      "Maule,<70,2000-06-01,2000-11-30,4.2,1,1",
    ]
  })
}

test "rows may be exactly 365 days apart, and one outside the segments counts" with scenarios {
  catalog = catalog_of([
    "2003-01-01T23:59:59Z,-35,-72,20,4.0",
    "2001-01-01T00:00:00Z,-35,-72,20,4.0",
    "2002-01-01T12:00:00Z,10,-72,20,5.0",
  ])

  with_files(Files { catalog, segments: maule, changes: changes_on([]) }, () => {
    expect table_rows("--csv counts") == ["Maule,<70,2001-01-01,2003-01-01,4.0,2,2"]
  })
}

test "the latest gap is named, unless both dates are given" with scenarios {
  catalog = catalog_of([
    "2001-01-01T23:59:59Z,-35,-72,20,4.0",
    "2002-01-02T00:00:00Z,-35,-72,20,4.1",
    "1985-03-03T22:47:07Z,-33.1,-71.9,33,4.2",
  ])

  with_files(Files { catalog, segments: maule, changes: changes_on([]) }, () => {
    expect run_command("{inputs} --from 1985-01-01") == gap_refusal("2001-01-01", "2002-01-02")
    expect table_rows("--from 1985-01-01 --through 2002-12-31 --csv counts") == [
      "Maule,<70,1985-01-01,2002-12-31,4.0,1,3",
      "Maule,<70,1985-01-01,2002-12-31,4.1,1,2",
      "Maule,<70,1985-01-01,2002-12-31,4.2,1,1",
    ]
  })
}

test "a bad row is reported before a gap" with scenarios {
  catalog = catalog_of([
    "1960-01-01,0,0,1,2",
    "2020-01-01,0,0,1,2",
    "2020-01-01,0,0,1,big",
  ])

  with_files(Files { catalog, segments: maule, changes: changes_on([]) }, () => {
    expect run_command(inputs)
      == refusal(1, `catalog: line 4: expected a magnitude from -5.0 to 9.9, but found "big"`)
  })
}

test "no rate is worked out across a gap, unless both dates are given" (seed: u32) with scenarios {
  var rng = random.new(seed), days: List<Int> = [rng.below(20_000) - 10_000]
  for at in 0..rng.below(8) {
    days.push(days[at] + pick(edit rng, [0, 1, 200, 364, 365, 365, 366, 731, 9000]))
  }

  // Each date is on a row or just beyond it, so there's a row to cover.
  (one, other) = (pick(edit rng, days), pick(edit rng, days))
  from = if rng.below(3) == 0 { some(min(one, other) - rng.below(2)) } else { none }
  through = if rng.below(3) == 0 { some(max(one, other) + rng.below(2)) } else { none }
  var catalog_rows = days.map(day => {
    stamps: List<Text> = ["{date(day)}", "{date(day)}T23:59:59Z", "{date(day - 1)}T22:00:00-03:00"]
    rest = pick(edit rng, ["-35,-71,30,4", "35,139,30,4", "-35,-71,,4", "-35,-71,30,"])
    "{pick(edit rng, stamps)},{rest}\n"
  })

  rng.shuffle(edit catalog_rows)
  dated = days.filter(day => (from else day) <= day <= (through else day))
  var latest_gap: (Date, Date)? = none
  for at in 1..dated.size {
    if dated[at] - dated[at - 1] > 365 { latest_gap = (date(dated[at - 1]), date(dated[at])) }
  }

  with_files(Files { catalog: header + catalog_rows.join("") }, () => {
    outcome = run_command(inputs + date_options(from, through))
    if (from is none or through is none) and latest_gap is some((before, after)) {
      expect outcome == gap_refusal("{before}", "{after}")
    } else {
      (first, last) = (date(from else dated[0]), date(through else dated[dated.size - 1]))
      expect outcome.exit_code == 0
      expect outcome.stdout.lines()[0].ends_with("from {first} through {last}.")
    }
  })
}
