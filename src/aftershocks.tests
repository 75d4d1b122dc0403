import random
import ./clusters { any_events, any_windows, date, is_plain_aftershock }
import ./segments { Latitude }

fn event_on(day: Int, magnitude: Magnitude?, latitude: Latitude = -35.0) -> Event {
  Event { day: date(day), latitude, longitude: -72.0, depth: none, magnitude }
}

fn marks(events: [Event]) -> List<Bool> {
  causes = Causes.of(events, Windows.parse("mag,km,days\n4,30,10\n5,40,30\n"))
  events.map(event => causes.has_aftershock(event))
}

test "a window has its own day, its last day and its edge" {
  cause = event_on(0, 50)
  for day in [0, 30] { expect marks([cause, event_on(day, 30)]) == [false, true] }
  for day in [-1, 31] { expect marks([cause, event_on(day, 30)]) == [false, false] }
  expect marks([cause, event_on(5, 30, -35.359), event_on(5, 30, -35.36)]) == [false, true, false]
}

test "of two equal earthquakes, only one on a later day is an aftershock" {
  expect marks([event_on(0, 40), event_on(0, 40), event_on(1, 40)]) == [false, false, true]
}

test "an aftershock has a window of its own, and a small or blank magnitude has none" {
  expect marks([event_on(0, 50), event_on(30, 40), event_on(40, 39)]) == [false, true, true]
  expect marks([event_on(0, each(none, 39)), event_on(1, 20)]) == [false, false]
}

test "the aftershocks are those that checking every pair gives" (seed: u32) {
  var rng = random.new(seed)
  (events, windows) = (any_events(edit rng, rng.below(200)), any_windows(edit rng))
  causes = Causes.of(events, windows)
  for event in events {
    expect causes.has_aftershock(event) == is_plain_aftershock(event, events, windows)
  }
}

test "taking away the smaller earthquakes changes nothing for the larger" (seed: u32) {
  var rng = random.new(seed)
  (events, windows) = (any_events(edit rng, rng.below(200)), any_windows(edit rng))
  smallest = rng.below(6)
  larger = events.filter(event => event.magnitude is some(own) and own >= smallest)
  (of_all, of_larger) = (Causes.of(events, windows), Causes.of(larger, windows))
  for event in larger {
    expect of_all.has_aftershock(event) == of_larger.has_aftershock(event)
  }
}
