import random
import ./clusters { any_events, any_windows, date, is_plain_paused, plain_pauses }
import ./samples { pick }
import ./segments { Segments }

fn pause_at(day: Date, latitude: Latitude, longitude: Longitude, days: windows.Days) -> Pause {
  Pause {
    day,
    magnitude: 70,
    latitude,
    longitude,
    window: Window { magnitude: 70, km: 150.0, days },
  }
}

test "a pause is measured to a box's nearest point, either way round the globe" {
  boxes = Segments.parse("name,south,north,west,east\nFiji,-20,0,178,180\n").boxes
  for (latitude, longitude, is_near) in [
    (-10.0, 179.0, true),
    (1.3489, 179.0, true),  // 150 km is 1.34898 degrees.
    (1.349, 179.0, false),
    (0.0, -178.6511, true),
    (0.0, -178.651, false),
    (0.9, 177.1, true),
    (1.0, 177.0, false),
  ] {
    pause = pause_at(date(0), Latitude(latitude), Longitude(longitude), 1)
    expect of_segment([pause], boxes, 0).size == Int(is_near)
  }
}

test "a pause starts the day after its event, and may outlast the calendar" {
  covered = Span { first: date(5), last: Date { year: 9999, month: 12, day: 31 } }
  expect pause_at(date(0), 0.0, 0.0, 5).span(covered) == Span { first: date(5), last: date(5) }
  expect pause_at(date(0), 0.0, 0.0, 4).span(covered) is none
  expect pause_at(date(9), 0.0, 0.0, 0).span(covered) is none
  expect pause_at(covered.last, 0.0, 0.0, 36_500).span(covered) is none

  late = pause_at(Date { year: 9999, month: 12, day: 30 }, 0.0, 0.0, 36_500)
  expect late.span(covered) == Span { first: covered.last, last: covered.last }
  expect PausedDays.of([late]).count_unpaused(covered) == covered.days() - 1
}

test "each day is paused or counts once, however pauses overlap" (seed: u32) {
  var rng = random.new(seed)
  (events, table) = (any_events(edit rng, rng.below(40)), any_windows(edit rng))
  pause_mag: Magnitude? = pick(edit rng, [none, some(Magnitude(-50)), some(1), some(3)])
  (boxes, first) = (clusters.small_segments().boxes, rng.below(30))
  span = Span { first: date(first), last: date(first + rng.below(30)) }
  days = span.first.through(span.last)
  for segment in 0..3 {
    pausing = events.filter(event => plain_pauses(event, boxes, segment, table, pause_mag))
    own = of_segment(find_all(events, table, pause_mag), boxes, segment)
    expect own.size == pausing.size

    paused = PausedDays.of(own)
    for day in days {
      expect paused.has(day) == is_plain_paused(day, pausing, table)
      expect paused.has(day)
        == own.any(pause => pause.span(span) is some(part) and part.first <= day <= part.last)
    }

    expect paused.count_unpaused(span) == days.count(day => not paused.has(day))
  }
}
