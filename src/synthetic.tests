// Made-up earthquakes whose true cutoff, slope and rate are known.
import random
import time { Date }
import ./completeness { Settings }
import ./magnitudes { Magnitude, highest }
import ./periods { Span }
import ./results { Basis, Period }
import ./tally { Tally }

// A period with the usual settings. Unless it's told otherwise, it lasts four years, none of its
// days is paused, and none of its events is an aftershock.
pub fn period_of(
  events: [Magnitude],
  independent: [Magnitude]? = none,
  first: Date = Date { year: 2000, month: 1, day: 1 },
  days: Size = 1461,
  unpaused_days: Size? = none,
) -> Period {
  span = Span { first, last: first.plus_days(days - 1) else panic("that's in range") }
  basis = Basis {
    independent: Frozen.of(Tally.of(independent else events)),
    days: unpaused_days else days,
  }

  Period.of(span, Frozen.of(Tally.of(events)), basis, Settings {})
}

// `count` events from `cutoff` up, whose tallies follow the slope as closely as whole numbers can.
pub fn ideal(count: Size, cutoff: Magnitude, slope: F64 = 1.0) -> List<Magnitude> {
  List.filled_by(count, i => above(cutoff, slope, (F64(i) + 0.5) / F64(count)))
}

// What a network records of `count` random events from `smallest` up, with a slope of 1. It detects
// half of those at `half_detected`, 88% of those 0.2 larger, and 98% of those 0.4 larger.
pub fn recorded(
  edit rng: random.Rng,
  count: Size,
  smallest: Magnitude,
  half_detected: Magnitude,
) -> List<Magnitude> {
  var events = List<Magnitude>()
  for _ in 0..count {
    event = above(smallest, 1.0, 1.0 - rng.float())
    if rng.float() * (1.0 + (F64(half_detected) - F64(event)).exp()) < 1.0 { events.push(event) }
  }

  events
}

// The magnitude that this share of the events reach.
fn above(cutoff: Magnitude, slope: F64, share: F64) -> Magnitude {
  Magnitude(
    cutoff + (-10.0 * share.log10() / slope).floor().to_int_clamped(0, Int(highest) - cutoff)
  )
}
