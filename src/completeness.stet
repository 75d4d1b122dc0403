// Finds the cutoff, above which a network recorded every earthquake, and the slope above it.
//
// By the Gutenberg-Richter law, each step up in magnitude keeps the same share of the events. Where
// the network misses small ones, the counts fall short of that, and the slope comes out too low.
import cli
import ./magnitudes { Magnitude, Tenths, highest, lowest }
import ./tally { Tally }

// The slope has to hold over this many thresholds, as in Woessner and Wiemer (2005).
const stable_thresholds = 5

// The largest Kolmogorov-Smirnov distance that fits, times the square root of the count.
const max_misfit = 1.0

pub type MinEvents = Int where it >= 2, "must be at least 2"

// Misses that are too few for the tests to see can still bias a rate, so the cutoff is put this far
// above the lowest threshold that passes. Its `units` are tenths, as a Magnitude's are.
pub type Margin = Tenths where 0 <= it <= 14.9, "must be from 0 to 14.9"

// These are options of the command, and their comments are in its help.
pub data Settings {
  min_events: MinEvents = 50,  // fewest events at or above a cutoff that give a slope
  margin: Margin = 0.2,        // added to the lowest magnitude that looks complete
}

pub Settings is cli.Cli { margin as "--margin MAG" }

// The b-value, and its standard error.
pub data Slope { value: F64, error: F64 }

pub type Estimate = found(cutoff: Magnitude, slope: Slope) | too_few_events | no_steady_decline

pub fn estimate(tally: Tally, settings: Settings) -> Estimate {
  // A slope rests on enough events, counting only those at or above its cutoff.
  claim if result is :found(cutoff, _) { tally.at_least(cutoff) >= settings.min_events }
  claim if tally.total() < settings.min_events { result is :too_few_events }

  // If any threshold looks complete, there's a cutoff. It's the margin above the lowest of them.
  claim every threshold: Magnitude {
    if looks_complete(tally, threshold, settings) {
      result is :found(cutoff, _) and cutoff <= threshold + settings.margin.units
    }
  }

  claim if result is :found(cutoff, slope) {
    Magnitude.of(cutoff - settings.margin.units) is some(threshold)
      and looks_complete(tally, threshold, settings)
      and identical(slope_from(tally, cutoff), some(slope))
  }

  // The count is blamed only if it left no threshold to try.
  claim (result is :too_few_events) == not has_enough(tally, commonest(tally), settings)

  if tally.total() < settings.min_events { return :too_few_events }

  // The counts can only decline from the commonest magnitude on.
  var outcome = Estimate.too_few_events
  for tenths in Int(commonest(tally))..=highest - settings.margin.units {
    // No lower threshold passed.
    invariant every lower: Magnitude {
      lower >= tenths or not looks_complete(tally, lower, settings)
    }

    invariant if tenths == commonest(tally) {
      outcome is :too_few_events
    } else {
      outcome is :no_steady_decline and has_enough(tally, commonest(tally), settings)
    }

    (threshold, cutoff) = (Magnitude(tenths), Magnitude(tenths + settings.margin.units))
    if tally.at_least(cutoff) < settings.min_events { break }
    if has_stable_slope(tally, threshold) and counts_fit(tally, threshold) {
      if slope_from(tally, cutoff) is some(slope) { return :found(cutoff, slope) }
    }

    outcome = :no_steady_decline
  }

  outcome
}

spec fn looks_complete(tally: Tally, threshold: Magnitude, settings: Settings) -> Bool {
  threshold >= commonest(tally)
    and has_enough(tally, threshold, settings)
    and has_stable_slope(tally, threshold)
    and counts_fit(tally, threshold)
    and slope_from(tally, Magnitude(threshold + settings.margin.units)) is not none
}

spec fn has_enough(tally: Tally, threshold: Magnitude, settings: Settings) -> Bool {
  Magnitude.of(threshold + settings.margin.units) is some(cutoff)
    and tally.at_least(cutoff) >= settings.min_events
}

// In a tie, the larger magnitude is the safer start.
fn commonest(tally: Tally) -> Magnitude {
  claim every other: Magnitude {
    tally.exactly(other) < tally.exactly(result)
      or (other <= result and tally.exactly(other) == tally.exactly(result))
  }

  var best: Magnitude = lowest
  for tenths in lowest..=highest {
    if tally.exactly(Magnitude(tenths)) >= tally.exactly(best) { best = Magnitude(tenths) }
  }

  best
}

// The maximum-likelihood share of events that each step of 0.1 keeps. It's none if no event is
// above the threshold, since there's then no decline to measure.
fn share_kept(tally: Tally, threshold: Magnitude) -> F64? {
  excess = F64(tally.excess_over(threshold))
  if excess == 0.0 { return none }
  excess / (excess + F64(tally.at_least(threshold)))
}

// Tinti and Mulargia's (1987) estimate, which allows for the rounding of magnitudes.
fn slope_from(tally: Tally, threshold: Magnitude) -> Slope? {
  claim (result is none) == (tally.exactly(threshold) == tally.at_least(threshold))

  share = try share_kept(tally, threshold)
  count = F64(tally.at_least(threshold))
  Slope {
    value: -10.0 * share.log10(),
    error: 10.0 * (1.0 - share) / (F64(10).ln() * (count * share).sqrt()),
  }
}

// Whether the slope is within its error of the mean slope from this threshold and the next few.
fn has_stable_slope(tally: Tally, threshold: Magnitude) -> Bool {
  here = slope_from(tally, threshold) else return false
  var sum = 0.0
  for step in 0..stable_thresholds {
    higher = Magnitude.of(threshold + step) else return false
    slope = slope_from(tally, higher) else return false
    sum += slope.value
  }

  (sum / F64(stable_thresholds) - here.value).abs() <= here.error
}

// Whether every tally from the threshold up is close to what a steady decline predicts.
fn counts_fit(tally: Tally, threshold: Magnitude) -> Bool {
  share = share_kept(tally, threshold) else return false
  var expected = F64(tally.at_least(threshold))
  tolerance = max_misfit * expected.sqrt()
  for tenths in Int(threshold)..=highest {
    if (F64(tally.at_least(Magnitude(tenths))) - expected).abs() > tolerance { return false }
    expected *= share
  }

  true
}
