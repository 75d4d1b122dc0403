import random { Rng }
import ./clusters {
  any_events, any_windows, date, is_plain_aftershock, is_plain_paused, plain_pauses,
}
import ./completeness { Settings }
import ./depths { Bands }
import ./periods { Changes, Span }
import ./samples { pick }
import ./tally { Tally }

fn small_plan() -> Plan {
  Plan {
    segments: clusters.small_segments(),
    bands: Bands.parse("70") else panic("that's a depth"),
    changes: Changes.parse("date\n{date(10)}\n{date(12)}\n"),
    from: date(3),
    through: date(27),
  }
}

fn any_windowing(edit rng: Rng) -> Windowing {
  pause_mag: Magnitude? = pick(edit rng, [none, some(Magnitude(0)), some(3), some(4), some(5)])
  Windowing { windows: any_windows(edit rng), pause_mag }
}

fn tally_of(events: [Event]) -> Tally { Tally.of(events.filter_map(event => event.magnitude)) }

test "each period has the plain version's events, independent events and days" (seed: u32) {
  var rng = random.new(seed), paused_count = 0, aftershock_count = 0
  (events, windowing, plan) =
    (any_events(edit rng, rng.below(150)), any_windowing(edit rng), small_plan())
  (found, background) = survey(events, plan, windowing)
  all = results.all_series(
    found,
    plan,
    Span { first: date(3), last: date(27) },
    Settings {},
    background,
  )
  for at, series in all {
    (segment, is_deep) = (at / 2, at % 2 == 1)
    pausing = events.filter(event => {
      plain_pauses(event, plan.segments.boxes, segment, windowing.windows, windowing.pause_mag)
    })

    for period in series.periods {
      days = period.span.first.through(period.span.last)
      unpaused = days.filter(day => not is_plain_paused(day, pausing, windowing.windows))
      own = events.filter(event => {
        plan.segments.find(event.latitude, event.longitude) == Size(segment)
          and event.depth is some(depth)
          and (depth > 70.0) == is_deep
          and event.magnitude is not none
          and days.has(event.day)
      })

      counted = own.filter(event => unpaused.has(event.day))
      independent =
        counted.filter(event => not is_plain_aftershock(event, events, windowing.windows))
      expect period.tally.value == tally_of(counted)
      expect period.basis.independent.value == tally_of(independent)
      expect period.basis.days == unpaused.size
      paused_count += own.size - counted.size
      aftershock_count += counted.size - independent.size
    }
  }

  expect found.read == events.size and found.paused == paused_count
  expect found.counted() - background.independent.counted() == aftershock_count

  // Any other reason to leave a row out comes first, and every row's day is seen.
  var sorter = Sorter.new(plan)
  for event in events { sorter.add(plan, event) }
  without = sorter.take_survey()
  expect found.outside_dates == without.outside_dates
  expect found.outside_segments == without.outside_segments
  expect found.incomplete == without.incomplete and found.seen == without.seen
}
