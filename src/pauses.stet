// A great earthquake's window swallows ordinary events too, so the segments near it are paused.
import time { Date, DayNumber }
import ./catalog { Event }
import ./magnitudes { Magnitude }
import ./periods { Span }
import ./segments { Boxes, Latitude, Longitude }
import ./sphere { Point, Reach }
import ./windows { Window, Windows }

// A degree of latitude is a little longer than this.
const km_per_degree = 111.0

// An earthquake that pauses the segments within its window.
pub data Pause {
  day: Date,
  magnitude: Magnitude,
  latitude: Latitude,
  longitude: Longitude,
  window: Window,
}

// It covers the window's days after the event's own.
pub spec fn Pause.covers(self, number: Int) -> Bool {
  1 <= number - @day.day_number() <= @window.days
}

pub fn find_all(events: [Event], windows: Windows, pause_mag: Magnitude?) -> List<Pause> {
  claim is_permutation(result, events.filter_map(event => Pause.of(event, windows, pause_mag)))

  // They're in order of date, with the largest of a day first.
  claim every at in 1..result.size {
    (earlier, later) = (result[at - 1], result[at])
    earlier.day < later.day or (earlier.day == later.day and earlier.magnitude >= later.magnitude)
  }

  var all = events.filter_map(event => Pause.of(event, windows, pause_mag))
  all.sort_by(pause => (pause.day.day_number(), -Int(pause.magnitude)))
  all
}

fn Pause.of(event: Event, windows: Windows, pause_mag: Magnitude?) -> Pause? {
  claim (result is not none)
    == (event.magnitude is some(own)
      and pause_mag is some(least)
      and own >= least
      and windows.find(own) is not none)
  claim if result is some(pause) {
    pause.day == event.day
      and pause.magnitude == event.magnitude
      and identical((pause.latitude, pause.longitude), (event.latitude, event.longitude))
      and identical(some(pause.window), windows.find(pause.magnitude))
  }

  magnitude = try event.magnitude
  if magnitude < try pause_mag { return none }
  window = try windows.find(magnitude)
  Pause { day: event.day, magnitude, latitude: event.latitude, longitude: event.longitude, window }
}

pub fn of_segment(all: [Pause], boxes: Boxes, segment: Size) -> List<Pause> {
  var own = List<Size>()
  for box, owner in boxes.segments {
    if owner == segment { own.push(box) }
  }

  all.filter(pause => own.any(box => pause.reaches(boxes, box)))
}

fn Pause.reaches(self, boxes: Boxes, box: Size) -> Bool {
  latitude = Latitude(@latitude.clamp(boxes.souths[box], boxes.norths[box]))

  // This only saves time.
  if (latitude - @latitude).abs() * km_per_degree > @window.km + 1.0 { return false }
  longitude = nearest_longitude(@longitude, boxes.wests[box], boxes.easts[box])
  Reach.of(@window.km).spans(Point.at(@latitude, @longitude), Point.at(latitude, longitude))
}

fn nearest_longitude(longitude: Longitude, west: Longitude, east: Longitude) -> Longitude {
  if west <= longitude <= east { return longitude }
  if degrees_apart(longitude, west) <= degrees_apart(longitude, east) { west } else { east }
}

// It's the shorter way round the globe.
fn degrees_apart(one: Longitude, other: Longitude) -> F64 {
  min((one - other).abs(), 360.0 - (one - other).abs())
}

// Day numbers, including both. Unlike a span, it may be empty or run past the calendar's end.
data Run { first: Int, last: Int }

fn Pause.run(self) -> Run {
  Run { first: @day.day_number() + 1, last: @day.day_number() + @window.days }
}

fn Run.within(self, span: Span) -> Run {
  Run { first: max(@first, span.first.day_number()), last: min(@last, span.last.day_number()) }
}

fn Run.size(self) -> Int { max(@last - @first + 1, 0) }

// The covered days that it pauses, if there are any.
pub fn Pause.span(self, covered: Span) -> Span? {
  claim every day: Date {
    (result is some(span) and span.has(day)) == (covered.has(day) and @covers(day.day_number()))
  }

  run = @run().within(covered)
  if run.size() == 0 { return none }
  Span {
    first: Date.from_day_number(DayNumber(run.first)),
    last: Date.from_day_number(DayNumber(run.last)),
  }
}

// One segment's paused days.
pub type PausedDays { runs: List<Run> }
  // The runs are in order, and no day is in two.
  claim every run in @runs { run.first <= run.last }
  claim every later in 0..@runs.size {
    every at in 0..later { @runs[at].last < @runs[later].first }
  }

pub spec fn PausedDays.covers(self, number: Int) -> Bool { is_in_any(@runs, number) }

spec fn is_in_any(runs: [Run], number: Int) -> Bool {
  any run in runs { run.first <= number <= run.last }
}

pub fn PausedDays.of(pauses: [Pause]) -> PausedDays {
  require every at in 1..pauses.size { pauses[at - 1].day <= pauses[at].day }
  claim every number: Int {
    result.covers(number) == any pause in pauses { pause.covers(number) }
  }

  var runs = List<Run>()
  for at, pause in pauses {
    invariant every number: Int {
      is_in_any(runs, number) == any earlier in pauses[..at] { earlier.covers(number) }
    }

    // The last run ends with a pause that started no later than this one.
    invariant if runs.last() is some(latest) {
      any earlier in pauses[..at] {
        earlier.day.day_number() + earlier.window.days == latest.last
      }
    }

    var run = pause.run()
    if runs.last() is some(before) { run.first = max(run.first, before.last + 1) }
    if run.size() > 0 { runs.push(run) }
  }

  PausedDays { runs }
}

pub fn PausedDays.has(self, day: Date) -> Bool {
  claim result == @covers(day.day_number())

  number = day.day_number()
  @runs.get(@runs.partition_point(run => run.last < number)) is some(run) and run.first <= number
}

// Each day that isn't paused counts once.
pub spec fn PausedDays.unpaused_in(self, span: Span) -> Int {
  range_list(span.first.day_number(), span.last.day_number() + 1).count(day => not @covers(day))
}

pub fn PausedDays.count_unpaused(self, span: Span) -> Size {
  claim result == @unpaused_in(span)

  proof runs_add_up(@runs, span.first.day_number(), span.last.day_number() + 1)
  Size(span.days() - @runs.sum(run => run.within(span).size()))
}

proof fn runs_add_up(runs: [Run], from: Int, to: Int) {
  require from <= to
  require every later in 0..runs.size {
    every at in 0..later { runs[at].last < runs[later].first }
  }

  claim runs.sum(run => max(min(run.last + 1, to) - max(run.first, from), 0))
    == to - from - range_list(from, to).count(day => not is_in_any(runs, day))
  decreases to - from

  if from < to { runs_add_up(runs, from, to - 1) }
}
