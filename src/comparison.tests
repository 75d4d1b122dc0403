import random
import ./synthetic { ideal, period_of, recorded }

test "ten times the events from a better network aren't a rise, nor the reverse a fall" {
  (sparse, dense) = (period_of(ideal(1000, 40)), period_of(ideal(10_000, 30)))
  expected = Comparison { threshold: 42, before: 631, after: 631, p_value: 1.0, verdict: :unclear }
  expect compare(sparse, dense) == expected
  expect compare(dense, sparse) == expected
}

test "a real change is found, and it's a change of rate and not of count" {
  before = period_of(ideal(1000, 40))
  expect compare(before, period_of(ideal(20_000, 30)))?.verdict == :rose
  expect compare(before, period_of(ideal(5000, 30)))?.verdict == :fell
  expect compare(before, period_of(ideal(20_000, 30), days: 2922))?.verdict == :unclear
}

test "a verdict goes by the independent events and the unpaused days" {
  before = period_of(ideal(1000, 40))
  for (count, days, verdict) in [
    (1000, 1461, Verdict.unclear),
    (500, 730, Verdict.unclear),
    (500, 1461, Verdict.depends_on_aftershocks),
    (1000, 730, Verdict.rose),
  ] {
    busy =
      period_of(ideal(3000, 40), independent: ideal(Size(count), 40), unpaused_days: Size(days))
    expect compare(before, busy)?.verdict == verdict
  }
}

test "the counts with aftershocks are judged from the same magnitude, over the same days" {
  steady = period_of(ideal(1000, 40))
  paused = period_of(ideal(1000, 40), unpaused_days: 730)
  expect compare(steady, paused)?.verdict == :rose and compare(paused, steady)?.verdict == :fell

  // It has half the other's events, but as many from 5.5 up, and nearly all those are aftershocks.
  events = ideal(500, 40).filter(event => event < 55) + ideal(32, 55)
  crowded = period_of(events, independent: ideal(3, 55))
  expect compare(crowded, steady, 55)?.verdict == :depends_on_aftershocks
}

test "a period with no cutoff isn't compared, and doesn't set the common cutoff" {
  (few, sparse, dense) =
    (period_of(ideal(9, 60)), period_of(ideal(99, 40)), period_of(ideal(99, 30)))
  expect compare(few, dense) is none and compare(dense, few) is none
  expect common_cutoff([dense, few, sparse]) == 42
  expect common_cutoff([few]) is none
}

test "a chosen magnitude above the cutoffs is the threshold" {
  (sparse, dense) = (period_of(ideal(1000, 40)), period_of(ideal(20_000, 30)))
  expect compare(sparse, dense, 50)
    is some(Comparison { threshold: 50, before: 100, after: 200, verdict: :rose, .. })
  expect compare(sparse, dense, 70)
    is some(Comparison { threshold: 70, before: 1, after: 2, verdict: :unclear, .. })
  expect common_threshold([sparse, dense], 43) == 43
}

test "a chosen magnitude below a cutoff doesn't make a better network a rise" {
  (sparse, dense) = (period_of(ideal(1000, 40)), period_of(ideal(10_000, 30)))
  min_mag = Magnitude(each(-50, 31, 32, 41, 42))
  expected = Comparison { threshold: 42, before: 631, after: 631, p_value: 1.0, verdict: :unclear }
  expect compare(sparse, dense, min_mag) == expected
  expect compare(dense, sparse, min_mag) == expected
  expect common_threshold([dense, sparse], min_mag) == 42
}

test "a chosen magnitude doesn't stand in for a missing cutoff" {
  (few, dense) = (period_of(ideal(9, 60)), period_of(ideal(99, 30)))
  expect compare(few, dense, 60) is none and compare(dense, few, 60) is none
  expect common_threshold([few], 60) is none
}

test "a steady fault seldom seems to change when its network improves" {
  set_time_limit(120s)
  var rng = random.new(1), false_alarms = 0
  for _ in 0..100 {
    before = period_of(recorded(edit rng, 10_000, 25, 35))
    after = period_of(recorded(edit rng, 10_000, 25, 25))
    expect after.tally.total() > 4 * before.tally.total()
    comparison = compare(before, after) else panic("both periods have plenty of events")
    if comparison.verdict != :unclear { false_alarms += 1 }
  }

  expect false_alarms <= 3
}

type Trials = Int where 0 <= it <= 60
type Days = Int where 1 <= it <= 10_000

test "the tail matches the textbook sum" (
  wanted: Trials,
  trials: Trials,
  ours: Days,
  theirs: Days,
) {
  chance = F64(ours) / F64(ours + theirs)
  var sum = 0.0, ways = 1.0
  for count in 0..=trials {
    if count >= wanted {
      sum += ways * chance.powi(count) * (1.0 - chance).powi(trials - count)
    }

    ways *= F64(trials - count) / F64(count + 1)
  }

  expect (chance_of_at_least(wanted, trials, F64(ours) / F64(theirs)) - sum).abs() < 1e-9
}

test "whichever events are aftershocks, no verdict goes against the recorded rates" (seed: u32) {
  var rng = random.new(seed)
  [before, after] = List.filled_by(2, _ => {
    // Any share of its events are aftershocks, and any of its days are paused.
    (events, share) = (ideal(Size(200 + rng.below(400)), 40), rng.float())
    var independent = List<Magnitude>()
    for event in events {
      if rng.float() < share { independent.push(event) }
    }

    period_of(events, independent, unpaused_days: Size(500 + rng.below(962)))
  }) else panic("there are two")

  comparison = compare(before, after) else panic("both periods have plenty of events")
  gain = after.tally.at_least(comparison.threshold) * before.basis.days
    - before.tally.at_least(comparison.threshold) * after.basis.days
  expect comparison.verdict != :rose or gain > 0
  expect comparison.verdict != :fell or gain < 0
}

test "periods with the same large events don't differ, however many more small ones one has" (
  seed: u32,
) {
  var rng = random.new(seed)
  (large, slope) = (F64(60 + rng.below(100)), 0.6 + 0.3 * rng.float())

  // The cutoffs are 3.2, and each period has that many events from 4.2 up.
  [sparse, dense] = [slope, slope + 0.25 + 0.2 * rng.float()].map(each => {
    count = (large * F64(10).pow(1.2 * each)).to_int() else panic("that's finite")
    period_of(ideal(Size(count), 30, each))
  }) else panic("there are two")

  for (before, after) in [(sparse, dense), (dense, sparse)] {
    comparison = compare(before, after) else panic("both periods have plenty of events")
    expect comparison.p_value < significance
    expect comparison.verdict is not :rose | :fell
  }
}

// `before` and `after` are the only independent events of two periods whose cutoffs are 3.2.
fn rise_rests_on_small_events(
  before: [Magnitude],
  after: [Magnitude],
  threshold: Magnitude,
) -> Bool {
  (one, other) = (period_of(ideal(1000, 30), before), period_of(ideal(1000, 30), after))
  answer = rests_on_small_events(:rose, one, other, threshold)
  expect rests_on_small_events(:fell, other, one, threshold) == answer
  answer
}

test "large events start a whole magnitude up, and a lean with a p of just 0.05 isn't enough" {
  expect rise_rests_on_small_events([50], List.filled(40, Magnitude(40)), 40)      // 2 / 41
  expect not rise_rests_on_small_events([50], List.filled(39, Magnitude(40)), 40)  // 2 / 40
  expect not rise_rests_on_small_events([49], List.filled(40, Magnitude(40)), 40)
}

test "large events don't lean if a period has no events, or none could be large" {
  expect not rise_rests_on_small_events([], ideal(100, 40), 40)
  expect rise_rests_on_small_events([99], List.filled(40, Magnitude(89)), 89)
  expect not rise_rests_on_small_events([99], List.filled(40, Magnitude(90)), 90)
}

fn rate(count: Size, days: Int) -> Rate { Rate { count, per: days } }

type Count = Int where 0 <= it <= 5000

test "a verdict never goes against the rates" (
  before: Count,
  days_before: Days,
  after: Count,
  days_after: Days,
) {
  gain = after * days_before - before * days_after
  verdict = judge(rate(before, days_before), rate(after, days_after)).verdict
  expect verdict == :unclear or (verdict == :rose and gain > 0) or (verdict == :fell and gain < 0)
}

test "two periods with no events have a p of 1, whatever their lengths" (one: Days, other: Days) {
  expect judge(rate(0, one), rate(0, other)) == Judgment { p_value: 1.0, verdict: :unclear }
}

test "verdicts on very small and very large counts" {
  expect judge(rate(0, 365), rate(7, 365)).verdict == :unclear  // 2 / 128
  expect judge(rate(0, 365), rate(8, 365)).verdict == :rose     // 2 / 256

  // That's 20 times the rate, but only one event.
  expect judge(rate(100, 10_000), rate(1, 5)).verdict == :unclear

  // That's 1.96 standard deviations.
  expect judge(rate(5_003_100, 365), rate(4_996_900, 365)).p_value.to_fixed(2) == "0.05"
}
