import time { Date }
import ./completeness { Settings }
import ./survey { Basis }
import ./synthetic { ideal }
import ./tally { Tally }

type Days = Int where 1 <= it <= 40_000
type Reach = Int where 10 <= it <= 50
data Sample { days: Days, reach: Reach }

fn Sample.period(self) -> Period {
  first = Date { year: 1900, month: 1, day: 1 }
  span = Span { first, last: first.plus_days(@days - 1) else panic("that's in range") }
  tally = Frozen.of(Tally.of(ideal(100, Magnitude(@reach))))
  Period.of(span, tally, Basis { independent: tally, days: @days }, Settings {})
}

test "an error is a Poisson count's, and never less than what one event adds to the rate" (
  one: Sample,
  other: Sample,
  chosen: Magnitude,
) {
  series = Series { segment: "A", band: "all", periods: [one.period(), other.period()] }
  printed = periods_sheet([series], has_windows: false, min_mag: each(none, some(chosen))).as_csv()
  for at, period in series.periods {
    cells = printed.lines()[at + 1].split(',').list()
    threshold = magnitudes.parse(cells[9]) else panic("the period has a min_mag")
    error = cells[11].to_float() else panic("the period has a rate_error")
    (count, per_event) = (period.tally.at_least(threshold), 365.25 / F64(period.span.days()))

    // Printing rounds to two places.
    expect error >= per_event - 0.00501
    if count > 0 {
      expect (error - F64(count).sqrt() * per_event).abs() <= 0.00501
    }
  }
}
