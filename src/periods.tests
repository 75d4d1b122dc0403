fn day(text: Str) -> Date { Date.parse(text) else panic("that's a date") }

fn span(first: Str, last: Str) -> Span { Span { first: day(first), last: day(last) } }

test "the day of a change starts the new period, in whatever order the dates come" {
  changes = Changes.parse("date,note\n2013-01-01,b\n2005-06-01,a\n2013-01-01,again\n")
  expect changes.period_count() == 3
  expect changes.find_period(day("2005-05-31")) == 0
  expect changes.find_period(day("2005-06-01")) == 1
  expect changes.find_period(day("2013-01-01")) == 2
  expect changes.span_of(1, span("2000-01-01", "2020-12-31")) == span("2005-06-01", "2012-12-31")
}

test "changes at the ends of the calendar leave one period" {
  changes = Changes.parse("date\n0000-01-01\n9999-12-31\n")
  covered = span("0000-01-01", "2020-12-31")
  expect [0, 1, 2].map(period => changes.span_of(Size(period), covered)) == [none, covered, none]
}

type Offset = Int where 0 <= it < 12

fn after(offset: Int) -> Date {
  day("2020-02-22").plus_days(offset) else panic("that's in range")
}

test "the periods' days are the covered days, each once" (
  offsets: List<Offset>,
  a: Offset,
  b: Offset,
) {
  changes = Changes.parse("date\n" + offsets.map(offset => "{after(offset)}\n").join(""))
  covered = Span { first: after(min(a, b)), last: after(max(a, b)) }
  var days = List<Date>()
  for period in 0..changes.period_count() {
    part = changes.span_of(period, covered) else continue
    expect part.days() == part.first.through(part.last).size
    for date in part.first.through(part.last) {
      expect changes.find_period(date) == period
      days.push(date)
    }
  }

  expect days == covered.first.through(covered.last)
}

test "a missing header or a bad date is refused" {
  expect Changes.parse(each("2013-01-01\n", "")) fails NoDateColumn {}
  expect Changes.parse("date\n2013-02-30\n") fails csv.RecordError { .. }
}

expect per_year(100.0, Size(span("2000-01-01", "2003-12-31").days())) == 25.0
