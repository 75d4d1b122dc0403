// Sorts a catalog's events into cells: one for each segment, depth band and period.
import time { Date }
import ./catalog { Event }
import ./completeness { Estimate, Settings }
import ./depths { Bands }
import ./magnitudes { Magnitude }
import ./periods { Changes, Span }
import ./segments { Segments }
import ./tally { Tally }

// How the events are divided up, and which days the user says that the catalog covers.
pub data Plan { segments: Segments, bands: Bands, changes: Changes, from: Date?, through: Date? }

pub type Placed { day: Date, fate: Fate }

type Fate =
  | counted(cell: Size, magnitude: Magnitude)
  | outside_dates
  | outside_segments
  | incomplete

pub type Survey {
  pub readonly read: Size = 0,
  pub readonly outside_dates: Size = 0,
  pub readonly outside_segments: Size = 0,
  pub readonly incomplete: Size = 0,
  // Only the magnitudes are kept, side by side, which is how the vector code wants them.
  cells: List<List<Magnitude>>,
  seen: Span? = none,
}
  // Every event is in one cell, or is left out for one reason.
  claim @read == @cells.sum(cell => cell.size) + @outside_dates + @outside_segments + @incomplete

// The periods of one segment and depth band, in order.
pub data Series { segment: Text, band: Text, periods: List<Period> }

pub type Period {
  pub readonly span: Span,
  pub readonly tally: Tally,
  pub readonly estimate: Estimate,
}

pub fn Period.of(span: Span, tally: Tally, settings: Settings) -> Period {
  Period { span, tally, estimate: completeness.estimate(tally, settings) }
}

pub fn Period.cutoff(self) -> Magnitude? {
  if @estimate is :found(cutoff, _) { cutoff } else { none }
}

pub fn Survey.new(plan: Plan) -> Survey {
  claim result.read == 0

  cell_count = plan.segments.names.size * plan.bands.count() * plan.changes.period_count()
  Survey { cells: List.filled(cell_count, List<Magnitude>()) }
}

pub fn Survey.add(edit self, placed: Placed) {
  claim @read == old @read + 1

  @read += 1
  @seen = spanning(@seen, Span { first: placed.day, last: placed.day })
  match placed.fate {
    :counted(cell, magnitude) => @cells[cell].push(magnitude)
    :outside_dates => @outside_dates += 1
    :outside_segments => @outside_segments += 1
    :incomplete => @incomplete += 1
  }
}

pub fn Survey.counted(self) -> Int { @cells.sum(cell => cell.size) }

// Unless the user says otherwise, a catalog covers the days from its first event to its last.
pub fn Survey.covered(self, plan: Plan) -> Span? {
  first = try (plan.from else @seen?.first)
  last = try (plan.through else @seen?.last)
  if first <= last { Span { first, last } } else { none }
}

pub fn Survey.series(self, plan: Plan, covered: Span, settings: Settings) -> List<Series> {
  var all = List<Series>()
  for segment, name in plan.segments.names {
    for band in 0..plan.bands.count() {
      var in_order = List<Period>()
      for period in 0..plan.changes.period_count() {
        span = plan.changes.span_of(period, covered) else continue
        tally = Tally.of(@cells[plan.cell(segment, band, period)])
        in_order.push(Period.of(span, tally, settings))
      }

      all.push(Series { segment: name, band: plan.bands.name(band), periods: in_order })
    }
  }

  all
}

pub fn Plan.place(self, event: Event) -> Placed { Placed { day: event.day, fate: @fate(event) } }

fn Plan.fate(self, event: Event) -> Fate {
  if not @includes(event.day) { return :outside_dates }
  segment = @segments.find(event.latitude, event.longitude) else return :outside_segments
  depth = event.depth else return :incomplete
  magnitude = event.magnitude else return :incomplete
  :counted(@cell(segment, @bands.find(depth), @changes.find_period(event.day)), magnitude)
}

fn Plan.includes(self, day: Date) -> Bool { (@from else day) <= day <= (@through else day) }

fn Plan.cell(self, segment: Size, band: Size, period: Size) -> Int {
  (segment * @bands.count() + band) * @changes.period_count() + period
}

fn spanning(seen: Span?, more: Span) -> Span {
  span = seen else return more
  Span {
    first: if more.first < span.first { more.first } else { span.first },
    last: if more.last > span.last { more.last } else { span.last },
  }
}
