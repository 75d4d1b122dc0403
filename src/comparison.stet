// Compares periods on equal terms: only by the earthquakes that all of them recorded in full.
import ./magnitudes { Magnitude, lowest }
import ./results { Period }

// A report has many comparisons, so one in twenty by chance would be too many.
const significance = 0.01

// A large event is at least this many tenths above the threshold. A small one is at or above the
// threshold, but not large. Events below the threshold are neither, and play no part.
const large_step = 10

// Large events are few, and their lean can only withhold a verdict, so it needs less evidence.
const lean_significance = 0.05

const negligible_weight = 1e-30

pub table Verdict         | words: Str {
  rose                    | "rose"
  fell                    | "fell"
  unclear                 | "no clear change"
  depends_on_aftershocks  | "depends on aftershocks"
  depends_on_small_events | "depends on small events"
}

// The counts are of independent events at or above `threshold`.
pub data Comparison {
  threshold: Magnitude,
  before: Size,
  after: Size,
  p_value: F64,
  verdict: Verdict,
}

// `min_mag` can only raise the threshold. Below a cutoff, a better network would look like a rise.
pub fn compare(before: Period, after: Period, min_mag: Magnitude? = none) -> Comparison? {
  claim match (before.estimate, after.estimate) {
    (:found(earlier, _), :found(later, _)) => result is some(comparison)
      and comparison.threshold == max(max(earlier, later), min_mag else lowest)
      and comparison.before == before.basis.independent.at_least(comparison.threshold)
      and comparison.after == after.basis.independent.at_least(comparison.threshold)
    else => result is none
  }

  // Whatever the user asks for, no event counts that either period's network could have missed.
  claim if result is some(comparison) {
    is_complete_from(before, comparison.threshold) and is_complete_from(after, comparison.threshold)
  }

  // p comes from those counts, each with its own period's unpaused days. So does the verdict,
  // unless it's a change that's withheld, for a reason that holds.
  claim if result is some(comparison) {
    spec tested = judge(
      Rate { count: comparison.before, per: before.basis.days },
      Rate { count: comparison.after, per: after.basis.days },
    )

    spec recorded = judge(
      Rate { count: before.tally.at_least(comparison.threshold), per: before.basis.days },
      Rate { count: after.tally.at_least(comparison.threshold), per: after.basis.days },
    )

    identical(comparison.p_value, tested.p_value) and match comparison.verdict {
      :unclear => tested.verdict == :unclear
      // Taking aftershocks out never makes a rise or a fall that the recorded events don't show.
      :rose | :fell => comparison.verdict == tested.verdict == recorded.verdict
      :depends_on_aftershocks => tested.verdict != :unclear and recorded.verdict != tested.verdict
      :depends_on_small_events => tested.verdict != :unclear and recorded.verdict == tested.verdict
    }
  }

  threshold = raised_to(max(try before.cutoff(), try after.cutoff()), min_mag)
  count_before = before.basis.independent.at_least(threshold)
  count_after = after.basis.independent.at_least(threshold)
  tested = judge(over_days(count_before, before), over_days(count_after, after))
  verdict: Verdict = if tested.verdict == :unclear {
    :unclear
  } else if with_aftershocks(before, after, threshold) != tested.verdict {
    :depends_on_aftershocks
  } else if rests_on_small_events(tested.verdict, before, after, threshold) {
    :depends_on_small_events
  } else {
    tested.verdict
  }

  Comparison {
    threshold,
    before: count_before,
    after: count_after,
    p_value: tested.p_value,
    verdict,
  }
}

// The busier a fault is, the more of its ordinary events fall in a window, so its independent
// events can go the opposite way to its activity.
fn with_aftershocks(before: Period, after: Period, threshold: Magnitude) -> Verdict {
  (count_before, count_after) = (before.tally.at_least(threshold), after.tally.at_least(threshold))
  judge(over_days(count_before, before), over_days(count_after, after)).verdict
}

// A network that covers part of a segment badly can miss small events even above its cutoff. It
// still records the large ones, which then lack the change, and whose share goes the opposite way.
fn rests_on_small_events(
  change: Verdict,
  before: Period,
  after: Period,
  threshold: Magnitude,
) -> Bool {
  large = Magnitude.of(threshold + large_step) else return false
  (earlier, later) = (before.basis.independent, after.basis.independent)
  (count_before, count_after) = (earlier.at_least(threshold), later.at_least(threshold))
  if count_before == 0 or count_after == 0 { return false }

  (large_before, large_after) = (earlier.at_least(large), later.at_least(large))
  share_before = Rate { count: large_before, per: count_before }
  share_after = Rate { count: large_after, per: count_after }
  lean = judge(share_before, share_after, lean_significance).verdict
  lean != :unclear
    and lean != change
    and judge(over_days(large_before, before), over_days(large_after, after)).verdict != change
}

fn raised_to(cutoff: Magnitude, min_mag: Magnitude?) -> Magnitude {
  if min_mag is some(chosen) { max(cutoff, chosen) } else { cutoff }
}

spec fn is_complete_from(period: Period, threshold: Magnitude) -> Bool {
  period.estimate is :found(cutoff, _) and cutoff <= threshold
}

// Given the cutoffs, it makes no difference how many events a period has below the threshold, such
// as those that only the better network could record.
pub proof fn events_below_threshold_change_nothing(
  other: Period,
  period: Period,
  improved: Period,
  min_mag: Magnitude?,
) {
  require other.basis.days > 0 and improved.basis.days == period.basis.days > 0
  require identical(improved.estimate, period.estimate)
  require period.estimate is :found(own, _)
    and other.estimate is :found(limit, _)
    and every magnitude: Magnitude {
      if magnitude >= max(max(own, limit), min_mag else lowest) {
        improved.basis.independent.at_least(magnitude)
            == period.basis.independent.at_least(magnitude)
          and improved.tally.at_least(magnitude) == period.tally.at_least(magnitude)
      }
    }

  claim compare(other, improved, min_mag)?.verdict == compare(other, period, min_mag)?.verdict
  claim compare(improved, other, min_mag)?.verdict == compare(period, other, min_mag)?.verdict
}

// The lowest threshold at which all the periods that have a cutoff can be compared.
pub fn common_cutoff(periods: [Period]) -> Magnitude? {
  claim every period in periods {
    if period.estimate is :found(cutoff, _) { result is some(common) and common >= cutoff }
  }

  claim if result is some(common) {
    any period in periods { period.estimate is :found(cutoff, _) and cutoff == common }
  }

  periods.filter_map(period => period.cutoff()).max()
}

// The magnitude that all these periods' rates are counted from.
pub fn common_threshold(periods: [Period], min_mag: Magnitude?) -> Magnitude? {
  claim match common_cutoff(periods) {
    some(common) => result == max(common, min_mag else lowest)
    none => result is none
  }

  // Whatever the user asks for, no rate counts events that one of the networks could have missed.
  claim every period in periods {
    if period.estimate is :found(_, _) {
      result is some(threshold) and is_complete_from(period, threshold)
    }
  }

  raised_to(try common_cutoff(periods), min_mag)
}

// A count of events per so many days, or of large events per so many of all sizes.
data Rate { count: Size, per: Int }

fn over_days(count: Size, period: Period) -> Rate { Rate { count, per: period.basis.days } }

// The verdict here is never one that's withheld.
data Judgment { p_value: F64, verdict: Verdict }

// If the rate didn't change, each event falls on a side with a chance in proportion to its `per`.
// This is the exact two-sided binomial test of that, so it holds for small counts too.
fn judge(before: Rate, after: Rate, level: F64 = significance) -> Judgment {
  (odds, trials) = (F64(after.per) / F64(before.per), before.count + after.count)
  rise = chance_of_at_least(after.count, trials, odds)
  fall = chance_of_at_least(before.count, trials, 1.0 / odds)
  p_value = min(2.0 * min(rise, fall), 1.0)
  verdict: Verdict = if p_value >= level { :unclear } else if rise < fall { :rose } else { :fell }
  Judgment { p_value, verdict }
}

// The binomial distribution's upper tail. The weights are relative to the likeliest count's, so
// none overflows, and each loop stops when they become too small to matter.
fn chance_of_at_least(wanted: Size, trials: Int, odds: F64) -> F64 {
  likeliest =
    (F64(trials) * odds / (1.0 + odds)).to_int(0, trials) else panic("a share of the trials")

  var total = 0.0, tail = 0.0, weight = 1.0
  for count in likeliest..=trials {
    total += weight
    if count >= wanted { tail += weight }
    weight *= odds * F64(trials - count) / F64(count + 1)
    if weight < negligible_weight { break }
  }

  weight = 1.0
  for count in reverse 0..likeliest {
    weight *= F64(count + 1) / (odds * F64(trials - count))
    if weight < negligible_weight { break }
    total += weight
    if count >= wanted { tail += weight }
  }

  tail / total
}
