// The periods between changes to the network. A change takes effect at the start of its UTC day.
import csv
import time { Date }
import ./small_files

data Change { date: Date }
Change is csv.Csv

pub type Changes { pub readonly dates: List<Date> }
  // The dates are in order, and none is repeated.
  claim every later in 0..@dates.size {
    every at in 0..later { @dates[at] < @dates[later] }
  }

// The days from `first` to `last`, including both.
pub data Span { first: Date, last: Date } where first <= last

pub spec fn Span.has(self, day: Date) -> Bool { @first <= day <= @last }

pub fn Changes.parse(text: Str) -> Changes {
  var rows = small_files.open(text), dates = List<Date>()

  // Otherwise a lone date would be taken for the header, and the change would be lost.
  if not rows.names.has("date") { fail NoDateColumn {} }
  while rows.next() { dates.push(small_files.decode<Change>(rows).date) }

  dates.sort()
  dates.dedup()
  Changes { dates }
}

pub data NoDateColumn {}

NoDateColumn is Shown {
  fn text(self) -> Text { "the header has no column named date" }
}

pub fn Changes.period_count(self) -> Int { @dates.size + 1 }

pub spec fn Changes.has(self, period: Int, day: Date) -> Bool {
  0 <= period <= @dates.size
    and (period == 0 or @dates[period - 1] <= day)
    and (period == @dates.size or day < @dates[period])
}

pub fn Changes.find_period(self, day: Date) -> Size {
  claim result < @period_count()

  // The day is in this period, and in no other.
  claim @has(result, day)
  claim every period in 0..@period_count() { @has(period, day) == (period == result) }

  for period, change in @dates {
    if day < change { return period }
  }

  @dates.size
}

// The part of a period that the catalog covers, if there's any.
pub fn Changes.span_of(self, period: Size, covered: Span) -> Span? {
  require period < @period_count()

  // So each covered day is in one span, which is that of the period that its events count in.
  claim every day: Date {
    (result is some(span) and span.has(day)) == (covered.has(day) and @find_period(day) == period)
  }

  var first = covered.first, last = covered.last
  if @dates.get(period - 1) is some(start) and start > first { first = start }
  if @dates.get(period) is some(end) and end <= last { last = try end.plus_days(-1) }
  if first <= last { Span { first, last } } else { none }
}

pub spec fn Changes.spans(self, covered: Span) -> [Span] {
  range_list(0, @period_count()).filter_map(period => @span_of(period, covered))
}

pub fn Span.days(self) -> Int {
  claim result >= 1 and @first.plus_days(result - 1) == @last

  time.days_between(@first, @last) + 1
}

pub fn per_year(count: F64, days: Size) -> F64 {
  require days > 0

  count * 365.25 / F64(days)
}
