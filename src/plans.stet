// Decides each event's fate. It's counted in a cell, of which there's one for each segment, depth
// band and period, or it's left out for a reason. Fates are numbered, with the cells first.
import time { Date }
import ./catalog { Event }
import ./depths { Bands, Depth }
import ./periods { Changes }
import ./segments { Segments }

// How the events are divided up, and which days the user says that the catalog covers.
pub data Plan { segments: Segments, bands: Bands, changes: Changes, from: Date?, through: Date? }

// Why an event isn't counted. If there are several reasons, the first of these is given.
pub type Omission = outside_dates | outside_segments | incomplete(period: Size) | paused

// Omissions are numbered from 0, and those with a period come last.
pub const omissions_without_period = 3

pub fn Omission.number(self) -> Int {
  match self {
    :outside_dates => 0
    :outside_segments => 1
    :paused => 2
    :incomplete(period) => omissions_without_period + period
  }
}

pub fn Omission.numbered(number: Size) -> Omission {
  claim result.number() == number

  match number {
    0 => :outside_dates
    1 => :outside_segments
    2 => :paused
    else => :incomplete(number - omissions_without_period)
  }
}

// How many cells there are, for claims. They end where another segment's would start, and the fates
// from there on are omissions.
pub spec fn Plan.cells(self) -> Int { @cell_number(@segments.names.size, 0, 0) }

pub fn Plan.cell_count(self) -> Size {
  claim result == @cells()

  @segments.names.size * @bands.count() * @changes.period_count()
}

// An event's fate is the number of its cell, or else that of its omission, after the cells'.
pub fn Plan.fate(self, event: Event) -> Size {
  claim result == @fate_of(event)

  if not @includes(event.day) { return @left_out(:outside_dates) }
  segment = @segments.find(event.latitude, event.longitude) else return @left_out(:outside_segments)
  period = @changes.find_period(event.day)
  band = @bands.band_of(event.depth) else return @left_out(:incomplete(period))
  if event.magnitude is none { return @left_out(:incomplete(period)) }
  @cell(segment, band, period)
}

pub spec fn Plan.fate_of(self, event: Event) -> Int {
  if @from is some(first) and event.day < first { return @omission_number(:outside_dates) }
  if @through is some(last) and event.day > last { return @omission_number(:outside_dates) }
  match (@segments.find(event.latitude, event.longitude), event.depth, event.magnitude) {
    (none, _, _) => @omission_number(:outside_segments)
    (some(segment), some(depth), some(_)) =>
      @cell_number(segment, @bands.find(depth), @changes.find_period(event.day))
    (some(segment), none, some(_)) if @bands.boundaries.is_empty() =>
      @cell_number(segment, 0, @changes.find_period(event.day))
    else => @omission_number(:incomplete(@changes.find_period(event.day)))
  }
}

// With no depth bands, it makes no difference whether an event has a depth, or what it is.
pub proof fn depth_matters_only_to_bands(plan: Plan, event: Event, depth: Depth?) {
  require plan.bands.count() == 1
  claim plan.fate_of(Event { ..event, depth }) == plan.fate_of(event)
}

pub fn Plan.left_out(self, omission: Omission) -> Size {
  claim result == @omission_number(omission)

  @cell_count() + omission.number()
}

pub fn Plan.includes(self, day: Date) -> Bool { (@from else day) <= day <= (@through else day) }

pub fn Plan.cell(self, segment: Size, band: Size, period: Size) -> Size {
  claim result == @cell_number(segment, band, period)

  (segment * @bands.count() + band) * @changes.period_count() + period
}

pub spec fn Plan.cell_number(self, segment: Int, band: Int, period: Int) -> Int {
  (segment * (@bands.boundaries.size + 1) + band) * (@changes.dates.size + 1) + period
}

pub spec fn Plan.omission_number(self, omission: Omission) -> Int { @cells() + omission.number() }

// Each segment, band and period has a cell of its own, and no cell has an omission's number.
pub proof fn cells_are_distinct(plan: Plan, segment: Size, band: Size, period: Size) {
  require segment < plan.segments.names.size
  require band < plan.bands.count() and period < plan.changes.period_count()

  spec cell = plan.cell_number(segment, band, period)
  claim 0 <= cell < plan.cells()
  claim every omission: Omission { cell < plan.omission_number(omission) }
  claim cell % plan.changes.period_count() == period
  claim cell / plan.changes.period_count() % plan.bands.count() == band
  claim cell / plan.changes.period_count() / plan.bands.count() == segment
}
