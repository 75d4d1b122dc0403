// Made-up earthquakes whose true cutoff, slope and rate are known.
import random
import ./magnitudes { Magnitude, highest }

// `count` events from `cutoff` up, whose tallies follow the slope as closely as whole numbers can.
pub fn ideal(count: Size, cutoff: Magnitude, slope: F64 = 1.0) -> List<Magnitude> {
  List.filled_by(count, i => above(cutoff, slope, (F64(i) + 0.5) / F64(count)))
}

// What a network records of `count` random events from `smallest` up, with a slope of 1. It detects
// half of those at `half_detected`, 88% of those 0.2 larger, and 98% of those 0.4 larger.
pub fn recorded(
  edit rng: random.Rng,
  count: Size,
  smallest: Magnitude,
  half_detected: Magnitude,
) -> List<Magnitude> {
  var events = List<Magnitude>()
  for _ in 0..count {
    event = above(smallest, 1.0, 1.0 - rng.float())
    if rng.float() * (1.0 + (F64(half_detected) - F64(event)).exp()) < 1.0 { events.push(event) }
  }

  events
}

// The magnitude that this share of the events reach.
fn above(cutoff: Magnitude, slope: F64, share: F64) -> Magnitude {
  Magnitude(
    cutoff + (-10.0 * share.log10() / slope).floor().to_int_clamped(0, Int(highest) - cutoff)
  )
}
