// The days of a catalog's rows, in just enough detail to find the first, the last and the gaps.
import time { Date, days_between }
import ./periods { Span }

pub const max_days_apart = 365

// Two rows' days that are too far apart, with none between them.
pub data Gap { before: Date, after: Date }

// A run goes from one row's day to another's, and has no gap in it.
pub type RowDays { runs: List<Span> }
  // The runs are in order, with gaps between them.
  claim every later in 0..@runs.size {
    every at in 0..later { is_long_before(@runs[at], @runs[later]) }
  }

fn is_long_before(one: Span, other: Span) -> Bool {
  days_between(one.last, other.first) > max_days_apart
}

// Whether there's a row in the 365 days that end with the one that has this number. Between the
// first row and the last, that's false somewhere just if there's a gap.
pub spec fn RowDays.has_recent_row(self, number: Int) -> Bool {
  any run in @runs { is_recent(run, number) }
}

spec fn is_recent(run: Span, number: Int) -> Bool {
  run.first.day_number() <= number < run.last.day_number() + 365
}

// Whether the only change from `before` is the rows of this run.
pub spec fn RowDays.has_gained(self, before: RowDays, run: Span) -> Bool {
  @span() is some(whole) and is_hull(whole, before.span() else run, run) and every number: Int {
    @has_recent_row(number) == (before.has_recent_row(number) or is_recent(run, number))
  }
}

pub spec fn RowDays.is_union(self, one: RowDays, other: RowDays) -> Bool {
  days = other.span() else return self == one
  @span() is some(whole) and is_hull(whole, one.span() else days, days) and every number: Int {
    @has_recent_row(number) == (one.has_recent_row(number) or other.has_recent_row(number))
  }
}

// Whether `whole` is the shortest span that has both of the others.
spec fn is_hull(whole: Span, one: Span, other: Span) -> Bool {
  [one, other].all(part => whole.first <= part.first and part.last <= whole.last)
    and (whole.first == one.first or whole.first == other.first)
    and (whole.last == one.last or whole.last == other.last)
}

pub fn RowDays.new() -> RowDays {
  claim result.span() is none

  RowDays { runs: [] }
}

pub fn RowDays.add(edit self, day: Date) {
  claim @has_gained(old self, Span { first: day, last: day })

  if @run_of(day) is none { @add_run(Span { first: day, last: day }) }
}

pub fn RowDays.merge(edit self, other: RowDays) {
  claim @is_union(old self, other)

  for run in other.runs { @add_run(run) }
}

fn RowDays.add_run(edit self, run: Span) {
  claim @has_gained(old self, run)

  // It's joined to the runs in from..to.
  from = @runs.partition_point(each => is_long_before(each, run))
  to = @runs.partition_point(each => not is_long_before(run, each))
  if from == to {
    @runs.insert(from, run)
  } else {
    @runs[from] = spanning(run, Span { first: @runs[from].first, last: @runs[to - 1].last })
    @runs.remove_range(from + 1, to)
  }
}

// From the first row's day to the last's.
pub fn RowDays.span(self) -> Span? {
  Span { first: (try @runs.first()).first, last: (try @runs.last()).last }
}

pub fn RowDays.run_of(self, day: Date) -> Span? {
  run = try @runs.get(@runs.partition_point(each => each.last < day))
  if run.first <= day { run } else { none }
}

// The latest gap that has both of its days within these.
pub fn RowDays.latest_gap(self, bounds: Span) -> Gap? {
  claim if result is some(gap) { @has_gap(gap, bounds) }
  claim every gap: Gap {
    if @has_gap(gap, bounds) { result is some(latest) and gap.after <= latest.after }
  }

  prove every gap: Gap {
    if @has_gap(gap, bounds) {
      any at in 1..@runs.size {
        gap.before == @runs[at - 1].last and gap.after == @runs[at].first
      }
    }
  } by {
    gap_is_between_runs(self, gap, bounds)
  }

  for at in reverse 1..@runs.size {
    gap = Gap { before: @runs[at - 1].last, after: @runs[at].first }
    if bounds.first <= gap.before and gap.after <= bounds.last { return gap }
  }

  none
}

// The first row stops being recent 365 days on, and then none is until the second.
pub spec fn RowDays.has_gap(self, gap: Gap, bounds: Span) -> Bool {
  (start, end) = (gap.before.day_number() + 365, gap.after.day_number())
  bounds.has(gap.before)
    and bounds.has(gap.after)
    and start < end
    and @has_recent_row(start - 1)
    and @has_recent_row(end)
    and every number in start..end { not @has_recent_row(number) }
}

proof fn gap_is_between_runs(days: RowDays, gap: Gap, bounds: Span) {
  require days.has_gap(gap, bounds)
  claim any at in 1..days.runs.size {
    gap.before == days.runs[at - 1].last and gap.after == days.runs[at].first
  }

  spec (start, end) = (gap.before.day_number() + 365, gap.after.day_number())
  spec earlier = days.runs.find_where(run => is_recent(run, start - 1)) else 0
  spec later = days.runs.find_where(run => is_recent(run, end)) else 0
  prove not days.has_recent_row(start) and not days.has_recent_row(end - 1)
  prove days.runs[earlier].last == gap.before
  prove days.runs[later].first == gap.after
  prove earlier < later
  prove days.has_recent_row(days.runs[earlier + 1].first.day_number())
  prove later == earlier + 1
}

// Whichever rows were added, a gap is just two that are over 365 days apart, with none between.
pub proof fn gaps_are_the_rows(days: RowDays, rows: [Date], gap: Gap, bounds: Span) {
  require bounds.has(gap.before) and bounds.has(gap.after)
  require every number: Int {
    days.has_recent_row(number)
      == any day in rows { is_recent(Span { first: day, last: day }, number) }
  }

  claim days.has_gap(gap, bounds)
    == (rows.has(gap.before)
      and rows.has(gap.after)
      and days_between(gap.before, gap.after) > 365
      and every day in rows { day <= gap.before or gap.after <= day })

  if days.has_gap(gap, bounds) {
    spec start = gap.before.day_number() + 365
    prove every day in rows { day <= gap.before or gap.after <= day } by {
      if gap.before < day < gap.after { prove days.has_recent_row(max(start, day.day_number())) }
    }
  }
}

fn spanning(span: Span, more: Span) -> Span {
  Span {
    first: if more.first < span.first { more.first } else { span.first },
    last: if more.last > span.last { more.last } else { span.last },
  }
}
