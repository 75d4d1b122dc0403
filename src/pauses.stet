// A great earthquake's window swallows ordinary events too, so the segments near it are paused.
import time { Date, DayNumber }
import ./catalog { Event }
import ./magnitudes { Magnitude }
import ./periods { Span }
import ./segments { Boxes, Latitude, Longitude }
import ./sphere { Point, Reach }
import ./windows { Window, Windows }

// A degree of latitude is a little longer than this.
const km_per_degree = 111.0

// An earthquake that pauses the segments within its window.
pub data Pause {
  day: Date,
  magnitude: Magnitude,
  latitude: Latitude,
  longitude: Longitude,
  window: Window,
}

// They're in order of date, with the largest of a day first.
pub fn find_all(events: [Event], windows: Windows, pause_mag: Magnitude?) -> List<Pause> {
  var all = events.filter_map(event => Pause.of(event, windows, pause_mag))
  all.sort_by(pause => (pause.day.day_number(), -Int(pause.magnitude)))
  all
}

fn Pause.of(event: Event, windows: Windows, pause_mag: Magnitude?) -> Pause? {
  magnitude = try event.magnitude
  if magnitude < try pause_mag { return none }
  window = try windows.find(magnitude)
  Pause { day: event.day, magnitude, latitude: event.latitude, longitude: event.longitude, window }
}

pub fn of_segment(all: [Pause], boxes: Boxes, segment: Size) -> List<Pause> {
  var own = List<Size>()
  for box, owner in boxes.segments {
    if owner == segment { own.push(box) }
  }

  all.filter(pause => own.any(box => pause.reaches(boxes, box)))
}

fn Pause.reaches(self, boxes: Boxes, box: Size) -> Bool {
  latitude = Latitude(@latitude.clamp(boxes.souths[box], boxes.norths[box]))

  // This only saves time.
  if (latitude - @latitude).abs() * km_per_degree > @window.km + 1.0 { return false }
  longitude = nearest_longitude(@longitude, boxes.wests[box], boxes.easts[box])
  Reach.of(@window.km).spans(Point.at(@latitude, @longitude), Point.at(latitude, longitude))
}

fn nearest_longitude(longitude: Longitude, west: Longitude, east: Longitude) -> Longitude {
  if west <= longitude <= east { return longitude }
  if degrees_apart(longitude, west) <= degrees_apart(longitude, east) { west } else { east }
}

// It's the shorter way round the globe.
fn degrees_apart(one: Longitude, other: Longitude) -> F64 {
  min((one - other).abs(), 360.0 - (one - other).abs())
}

// Day numbers, including both. Unlike a span, it may be empty or run past the calendar's end.
data Run { first: Int, last: Int }

fn Pause.run(self) -> Run {
  Run { first: @day.day_number() + 1, last: @day.day_number() + @window.days }
}

fn Run.within(self, span: Span) -> Run {
  Run { first: max(@first, span.first.day_number()), last: min(@last, span.last.day_number()) }
}

fn Run.size(self) -> Int { max(@last - @first + 1, 0) }

// The covered days that it pauses, if there are any.
pub fn Pause.span(self, covered: Span) -> Span? {
  run = @run().within(covered)
  if run.size() == 0 { return none }
  Span {
    first: Date.from_day_number(DayNumber(run.first)),
    last: Date.from_day_number(DayNumber(run.last)),
  }
}

// One segment's paused days.
pub type PausedDays { runs: List<Run> }
  // The runs are in order, and no day is in two.
  claim every run in @runs { run.first <= run.last }
  claim every later in 0..@runs.size {
    every at in 0..later { @runs[at].last < @runs[later].first }
  }

pub fn PausedDays.of(pauses: [Pause]) -> PausedDays {
  require every at in 1..pauses.size { pauses[at - 1].day <= pauses[at].day }

  var runs = List<Run>()
  for pause in pauses {
    var run = pause.run()
    if runs.last() is some(before) { run.first = max(run.first, before.last + 1) }
    if run.size() > 0 { runs.push(run) }
  }

  PausedDays { runs }
}

pub fn PausedDays.has(self, day: Date) -> Bool {
  number = day.day_number()
  @runs.get(@runs.partition_point(run => run.last < number)) is some(run) and run.first <= number
}

pub fn PausedDays.count_unpaused(self, span: Span) -> Size {
  Size(span.days() - @runs.sum(run => run.within(span).size()))
}
