import time { Date }
import ./synthetic { ideal, period_of }

type Days = Int where 1 <= it <= 40_000
type Reach = Int where 10 <= it <= 50
data Sample { days: Days, reach: Reach }

test "an error is a Poisson count's, and never less than what one event adds to the rate" (
  one: Sample,
  other: Sample,
  chosen: Magnitude,
) {
  periods = [one, other].map(each => period_of(ideal(100, Magnitude(each.reach)), days: each.days))
  series = Series { segment: "A", band: "all", periods }
  printed = periods_sheet([series], has_windows: false, min_mag: each(none, some(chosen))).as_csv()
  for at, period in series.periods {
    cells = printed.lines()[at + 1].split(',').list()
    threshold = magnitudes.parse(cells[9]) else panic("the period has a min_mag")
    error = cells[11].to_float() else panic("the period has a rate_error")
    (count, per_event) = (period.tally.at_least(threshold), 365.25 / F64(period.span.days()))

    // Printing rounds to two places.
    expect error >= per_event - 0.00501
    if count > 0 {
      expect (error - F64(count).sqrt() * per_event).abs() <= 0.00501
    }
  }
}

fn start_of(at: Int) -> Date { Date.of(2000 + at, 1, 1) else panic("that's in range") }

test "whichever periods have cutoffs, each but the first has one row, in order" {
  has_cutoff = List.filled_by(each(1..=6), _ => each(false, true))
  periods = List.filled_by(has_cutoff.size, at => {
    period_of(ideal(if has_cutoff[at] { 100 } else { 5 }, 30), first: start_of(at), days: 1)
  })

  rows = comparison_rows(Series { segment: "A", band: "all", periods }, none)
  expect rows.size == periods.size - 1

  var latest_with_cutoff: Int? = none
  for at, row in rows {
    if has_cutoff[at] { latest_with_cutoff = at }
    (before, rest) = if has_cutoff[at + 1] and latest_with_cutoff is some(earlier) {
      (earlier, "3.2,63,63,23010.75,23010.75,1.0000,no clear change")
    } else {
      (at, ",,,,,,not compared")
    }

    expect row.join(",") == "A,all,{start_of(before)},{start_of(at + 1)},{rest}"
  }
}
