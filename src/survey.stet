// Counts a catalog's events by their fates, and finds the days that it covers.
import time { Date }
import ./magnitudes { Magnitude, lowest }
import ./periods { Span }
import ./plans { Omission, Plan, omissions_without_period }
import ./row_days { Gap, RowDays }
import ./tally { Tally }

pub type Survey {
  pub readonly read: Size = 0,
  pub readonly outside_dates: Size = 0,
  pub readonly outside_segments: Size = 0,
  pub readonly incomplete: List<Size>,  // By period.
  pub readonly paused: Size = 0,
  // A cell gets its tally with its first event, since each core's survey uses only a few cells.
  cells: List<Frozen<Tally>?>,
  pub readonly seen: RowDays = RowDays.new(),
}
  // Every event is in one cell, or is left out for one reason.
  claim @read == total_of(@cells) + @outside_dates + @outside_segments + @incomplete.sum() + @paused

spec fn total_of(cells: [Frozen<Tally>?]) -> Int { cells.sum(cell => cell?.total() else 0) }

spec fn count_in(cell: Frozen<Tally>?, threshold: Magnitude) -> Int {
  cell?.at_least(threshold) else 0
}

pub fn Survey.cell_count(self) -> Int { @cells.size }

pub fn Survey.fate_count(self) -> Int { @cells.size + omissions_without_period + @incomplete.size }

pub spec fn Survey.has_fates_of(self, other: Survey) -> Bool {
  @cells.size == other.cells.size and @incomplete.size == other.incomplete.size
}

// How many events with this fate are at or above a magnitude. Events that are left out lose their
// magnitudes, so they count at every threshold.
pub spec fn Survey.at_least(self, fate: Int, threshold: Magnitude) -> Int {
  if @cells.get(fate) is some(cell) { return count_in(cell, threshold) }
  number = Size.of(fate - @cells.size) else return 0
  match Omission.numbered(number) {
    :outside_dates => @outside_dates
    :outside_segments => @outside_segments
    :incomplete(period) => @incomplete.get(period) else 0
    :paused => @paused
  }
}

pub proof fn fates_add_up(survey: Survey) {
  claim survey.read == range_list(0, survey.fate_count()).sum(fate => survey.at_least(fate, lowest))

  spec first = survey.cells.size + omissions_without_period
  prove every count in 0..=survey.incomplete.size {
    range_list(0, first + count).sum(fate => survey.at_least(fate, lowest))
      == total_of(survey.cells)
        + survey.outside_dates
        + survey.outside_segments
        + survey.paused
        + survey.incomplete[..count].sum()
  }
}

pub spec fn Survey.has_seen(self, day: Date) -> Bool {
  @seen.span() is some(span) and span.has(day)
}

pub fn Survey.new(cell_count: Size, period_count: Size) -> Survey {
  claim result.read == 0 and result.cell_count() == cell_count and result.seen.span() is none
  claim result.incomplete.size == period_count
  claim every fate: Size, threshold: Magnitude { result.at_least(fate, threshold) == 0 }

  Survey { incomplete: List.filled(period_count, 0), cells: List.filled_by(cell_count, _ => none) }
}

pub fn Survey.empty_for(plan: Plan) -> Survey {
  Survey.new(plan.cell_count(), plan.changes.period_count())
}

pub fn Survey.count(edit self, cell: Size, events: [Magnitude]) {
  require cell < @cells.size
  claim @read == old @read + events.size
  claim @has_fates_of(old self) and @seen == old @seen

  // The events go to this cell, each at its own magnitude, and nowhere else.
  claim every fate: Size, threshold: Magnitude {
    @at_least(fate, threshold)
      == (old self).at_least(fate, threshold)
        + if fate == cell { events.count(event => event >= threshold) } else { 0 }
  }

  @read += events.size
  if edit @cells[cell] is some(tally) {
    tally.edit_value(counts => counts.add(events))
  } else {
    @cells[cell] = Frozen.of(Tally.of(events))
  }
}

pub fn Survey.leave_out(edit self, omission: Omission, count: Size) {
  claim @read == old @read + count
  claim @has_fates_of(old self) and @seen == old @seen
  claim every fate: Size, threshold: Magnitude {
    @at_least(fate, threshold)
      == (old self).at_least(fate, threshold)
        + if fate == @cell_count() + omission.number() { count } else { 0 }
  }

  @read += count
  match omission {
    :outside_dates => @outside_dates += count
    :outside_segments => @outside_segments += count
    :incomplete(period) => @incomplete[period] += count
    :paused => @paused += count
  }
}

pub fn Survey.see(edit self, day: Date) {
  claim @seen.has_gained(old @seen, Span { first: day, last: day })
  claim identical(self, Survey { ..old self, seen: @seen })

  @seen.add(day)
}

pub fn Survey.merge(edit self, other: Survey) {
  require other.cells.size == @cells.size and other.incomplete.size == @incomplete.size
  claim @read == old @read + other.read
  claim @has_fates_of(old self)
  claim every fate: Size, threshold: Magnitude {
    @at_least(fate, threshold)
      == (old self).at_least(fate, threshold) + other.at_least(fate, threshold)
  }

  claim @seen.is_union(old @seen, other.seen)

  @seen.merge(other.seen)
  @read += other.read
  @outside_dates += other.outside_dates
  @outside_segments += other.outside_segments
  @paused += other.paused
  for period, count in other.incomplete { @incomplete[period] += count }
  for cell in 0..@cells.size {
    invariant total_of(@cells) == total_of(old @cells) + total_of(other.cells[..cell])
    invariant every at in 0..@cells.size, threshold: Magnitude {
      count_in(@cells[at], threshold)
        == count_in((old @cells)[at], threshold)
          + if at < cell { count_in(other.cells[at], threshold) } else { 0 }
    }

    more = other.cells[cell] else continue
    if edit @cells[cell] is some(tally) {
      tally.edit_value(counts => counts.merge(more))
    } else {
      @cells[cell] = more
    }
  }
}

// It's none if the cell has no events.
pub fn Survey.tally_of(self, cell: Size) -> Frozen<Tally>? { @cells[cell] }

pub fn Survey.counted(self) -> Int {
  claim result + @outside_dates + @outside_segments + @incomplete.sum() + @paused == @read

  @cells.sum(cell => cell?.total() else 0)
}

// Unless the user says otherwise, a catalog covers the days from its first event to its last. If
// there's a gap among those, the rows can't say what was covered, and it fails with the latest one.
pub fn Survey.covered(self, plan: Plan) -> Span? {
  // So an event that's counted is in a period that's shown.
  claim every day: Date {
    if succeeds and @has_seen(day) {
      (result is some(span) and span.has(day)) == plan.includes(day)
    }
  }

  claim if succeeds and result is some(span) {
    span.first == (plan.from else @seen.span()?.first)
      and span.last == (plan.through else @seen.span()?.last)
  }

  // Rates are worked out across a gap only if both dates were given.
  claim every gap: Gap {
    if succeeds and result is some(span) and @seen.has_gap(gap, span) {
      plan.from is not none and plan.through is not none
    }
  }

  // Nothing else is refused.
  claim if fails Gap { before, after } {
    (plan.from is none or plan.through is none)
      and plan.includes(before)
      and plan.includes(after)
      and before <= after
      and @seen.has_gap(Gap { before, after }, Span { first: before, last: after })
  }

  first = try (plan.from else @seen.span()?.first)
  last = try (plan.through else @seen.span()?.last)
  if first > last { return none }
  days = Span { first, last }
  if (plan.from is none or plan.through is none) and @seen.latest_gap(days) is some(gap) {
    fail gap
  }

  days
}

// Each period that's shown, with its count of rows that have no depth or magnitude.
pub fn Survey.incomplete_by_period(self, plan: Plan, covered: Span) -> List<(Span, Size)> {
  claim result.map(each => each.0) == plan.changes.spans(covered)
  claim every each in result {
    @incomplete.get(plan.changes.find_period(each.0.first)) == each.1
  }

  var shown = List<(Span, Size)>()
  for period in 0..plan.changes.period_count() {
    invariant shown.map(each => each.0)
      == range_list(0, period).filter_map(each => plan.changes.span_of(each, covered))

    span = plan.changes.span_of(period, covered) else continue
    shown.push((span, @incomplete[period]))
  }

  shown
}
