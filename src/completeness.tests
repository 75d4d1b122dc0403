import random
import ./synthetic { ideal, recorded }

fn estimate_of(events: [Magnitude], settings: Settings = Settings {}) -> Estimate {
  estimate(Tally.of(events), settings)
}

test "a sharp cutoff and its slope are found" {
  (true_cutoff, true_slope, margin) = (each(-10, 0, 35), each(0.7, 1.0, 1.5), each(Margin(0), 0.2))
  events = ideal(5000, Magnitude(true_cutoff), true_slope)
  expect estimate_of(events, Settings { margin }) is :found(cutoff, slope)
    and cutoff == true_cutoff + margin.units
    and (slope.value - true_slope).abs() < 0.005
}

type Plenty = Int where 1000 <= it <= 3000
type Steepness = Int where 7 <= it <= 15  // In tenths.

// The claims take the two tests of a threshold as they are, and would allow them never to pass.
test "any steady decline with plenty of events gets its cutoff" (
  count: Plenty,
  start: Magnitude,
  steepness: Steepness,
) {
  true_cutoff = min(start, 40)
  expect estimate_of(ideal(count, true_cutoff, F64(steepness) / 10.0)) is :found(cutoff, _)
    and cutoff == true_cutoff + 2
}

test "the slope and its error match a worked example" {
  // The mean is 0.1 above the threshold, so each step keeps half, and b is 10 log10(2).
  expect slope_from(Tally.of([10, 30, 30, 31, 33]), 30) is some(slope)
    and slope.value.to_fixed(4) == "3.0103"
    and slope.error.to_fixed(4) == "1.5355"
}

test "a gradual loss of small events puts the cutoff above the loss" {
  var rng = random.new(each(1, 2, 3))
  expect estimate_of(recorded(edit rng, 30_000, 20, 30)) is :found(cutoff, slope)
    and 34 <= cutoff <= 38
    and (slope.value - 1.0).abs() < 3.0 * slope.error
}

test "a heap of placeholder magnitudes isn't taken for the cutoff" {
  events = List.filled(3000, Magnitude(0)) + ideal(2000, 30)
  expect estimate_of(events) is :found(32, _)
}

test "50 events at or above the cutoff give a slope, and 49 don't" {
  smaller = List.filled(5, Magnitude(20))
  expect estimate_of(smaller + ideal(50, 30), Settings { margin: 0 }) is :found(30, _)
  expect estimate_of(smaller + ideal(49, 30), Settings { margin: 0 }) is :too_few_events
  expect estimate_of([]) is :too_few_events
}

test "counts that don't decline give no slope" {
  alike = List.filled(500, Magnitude(each(lowest, 30, highest)))
  expect estimate_of(alike, Settings { margin: 0 }) is :no_steady_decline

  flat = List.filled_by(3000, i => Magnitude(20 + i % 30)) + [20]
  expect estimate_of(flat) is :no_steady_decline
}

test "counts fit only within the square root of their total from a steady decline" {
  (moved, fits) = each((90, true), (110, false))

  // Moving as many down as up keeps the slope.
  var events = ideal(10_000, 30)
  first = events.find(31) else panic("many events are at 3.1")
  events[first..][..moved].fill(30)
  events[first + moved..][..moved].fill(32)
  expect counts_fit(Tally.of(events), 30) == fits
}

test "any slope is a positive number that rests on enough events" (events: List<Magnitude>) {
  if estimate_of(events, Settings { min_events: 2, margin: 0 }) is :found(cutoff, slope) {
    expect events.count(event => event >= cutoff) >= 2
    expect 0.0 < slope.value < F64.infinity() and 0.0 < slope.error < F64.infinity()
  }
}
