// Lays out the results as tables.
import csv
import parallel
import unicode
import ./comparison
import ./completeness { Estimate }
import ./magnitudes { Magnitude, highest, lowest }
import ./pauses { Pause }
import ./periods { Span, per_year }
import ./plans { Plan }
import ./results { Background, Period, Series }
import ./segments { Segments }
import ./survey { Survey }

data Column { heading: Text, align: unicode.Align }
type Sheet { columns: List<Column>, rows: List<List<Text>> }

fn words(heading: Str) -> Column { Column { heading, align: :left } }
fn number(heading: Str) -> Column { Column { heading, align: :right } }

fn Sheet.aligned(take self) -> Text {
  var rows = take @rows
  rows.insert(0, @columns.map(column => column.heading))
  unicode.format_table(rows, @columns.map(column => column.align))
}

fn Sheet.as_csv(self) -> Text {
  var writer = csv.Writer.for_programs(',', line_ending: :lf)
  writer.write_row(@columns.map(column => column.heading))
  for row in @rows { writer.write_row(row) }
  writer.take_text()
}

// All that a run found. It has a background just if there are windows.
pub data Report {
  plan: read Plan,
  survey: read Survey,
  covered: Span,
  all_series: List<Series>,
  background: read Background? = none,
  min_mag: Magnitude? = none,
}

pub fn Report.summary(self) -> Text {
  incomplete = @survey.incomplete.sum()
  var text = "Counted {@survey.counted()} of {@survey.read} events, "
    + "from {@covered.first} through {@covered.last}.\n"
    + "Left out: {@survey.outside_dates} outside those dates, "
    + "{@survey.outside_segments} outside the segments, "
    + "{incomplete} with no depth or magnitude.\n"

  if incomplete > 0 {
    by_period = @survey.incomplete_by_period(@plan, @covered)
    parts = by_period.map(((span, count)) => "{count} from {span.first}")
    text.add("No depth or magnitude, by period: {parts.join(", ")}.\n")
  }

  if @background is some(kept) {
    aftershocks = @survey.counted() - kept.independent.counted()
    text.add("Left out on paused days: {@survey.paused}. ")
    text.add("Aftershocks among those counted: {aftershocks}.\n")
  }

  text
}

pub fn Report.for_people(self) -> Text {
  (rates_from, compared_from) = if @min_mag is none {
    ("the highest cutoff of each segment and depth band", "the higher of their two cutoffs")
  } else {
    ("min_mag", "min_mag")
  }

  "Cutoffs and slopes, with yearly rates from {rates_from}\n"
    + @sheet(:periods).aligned()
    + "\nEach period against the one before, from {compared_from}\n"
    + @sheet(:comparisons).aligned()
}

pub type Table = periods | comparisons | counts | pauses

pub fn Report.as_csv(self, which: Table) -> Text { @sheet(which).as_csv() }

fn Report.sheet(self, which: Table) -> Sheet {
  match which {
    :periods => periods_sheet(@all_series, @background is not none, @min_mag)
    :comparisons => comparisons_sheet(@all_series, @min_mag)
    :counts => counts_sheet(@all_series)
    :pauses => pauses_sheet(@all_pauses(), @plan.segments, @covered)
  }
}

// Without windows, nothing makes a pause.
fn Report.all_pauses(self) -> [Pause] {
  if @background is some(kept) { kept.pauses } else { [] }
}

fn periods_sheet(all: [Series], has_windows: Bool, min_mag: Magnitude?) -> Sheet {
  var columns = ["segment", "depth_km", "from", "through"].map(words)
  if has_windows { columns.push(number("days")) }
  columns.append(["events", "cutoff", "complete", "b", "b_error", "min_mag"].map(number))
  if has_windows { columns.push(number("independent")) }
  columns.append([number("rate"), number("rate_error"), words("note")])

  var rows = List<List<Text>>()
  for series in all {
    common = comparison.common_threshold(series.periods, min_mag)
    for period in series.periods {
      var row = period_labels(series, period)
      if has_windows { row.push("{period.basis.days}") }
      row.push("{period.tally.total()}")
      if period.estimate is :found(cutoff, slope) {
        threshold = common else panic("this period has a cutoff")
        count = period.basis.independent.at_least(threshold)
        row.append([magnitudes.format(cutoff), "{period.tally.at_least(cutoff)}"])
        row.append([slope.value.to_fixed(2), slope.error.to_fixed(3)])
        row.push(magnitudes.format(threshold))
        if has_windows { row.push("{count}") }
        row.append([rate(period, F64(count)), rate_error(period, F64(count))])
      }

      row.grow_to(columns.size - 1, "")
      row.push(if period.basis.days == 0 { "all days paused" } else { note(period.estimate) })
      rows.push(row)
    }
  }

  Sheet { columns, rows }
}

fn comparisons_sheet(all: [Series], min_mag: Magnitude?) -> Sheet {
  columns = ["segment", "depth_km", "before", "after"].map(words)
    + ["min_mag", "n_before", "n_after", "rate_before", "rate_after", "p"].map(number)
    + [words("verdict")]

  var rows = List<List<Text>>()
  for some_rows in take parallel.map(all, series => comparison_rows(series, min_mag)) {
    rows.append(some_rows)
  }

  Sheet { columns, rows }
}

// A row for each period but the first.
fn comparison_rows(series: Series, min_mag: Magnitude?) -> List<List<Text>> {
  var rows = List<List<Text>>()
  for at in 1..series.periods.size {
    after = series.periods[at]
    before = series.periods[find_before(series.periods, at)]
    labels: List<Text> = [series.segment, series.band, "{before.span.first}", "{after.span.first}"]
    cells: List<Text> = match comparison.compare(before, after, min_mag) {
      some(compared) => [
        magnitudes.format(compared.threshold),
        "{compared.before}",
        "{compared.after}",
        rate(before, F64(compared.before)),
        rate(after, F64(compared.after)),
        compared.p_value.to_fixed(4),
        compared.verdict.words,
      ]
      none => ["", "", "", "", "", "", "not compared"]
    }

    rows.push(labels + cells)
  }

  rows
}

// A period with no cutoff is passed over, so that those on each side of it are still compared. One
// that can't be compared with any is listed beside the period just before it.
fn find_before(periods: [Period], at: Int) -> Int {
  if periods[at].cutoff() is none { return at - 1 }
  periods[..at].find_last_where(period => period.cutoff() is not none) else at - 1
}

// A row for each magnitude from a period's smallest event to its largest, for plotting.
fn counts_sheet(all: [Series]) -> Sheet {
  columns = ["segment", "depth_km", "from", "through"].map(words)
    + ["mag", "exactly", "at_least"].map(number)

  var rows = List<List<Text>>()
  for series in all {
    for period in series.periods {
      for tenths in lowest..=highest {
        magnitude = Magnitude(tenths)
        (exactly, at_least) = (period.tally.exactly(magnitude), period.tally.at_least(magnitude))
        if at_least == 0 { break }
        if exactly == 0 and at_least == period.tally.total() { continue }
        counts: List<Text> = [magnitudes.format(magnitude), "{exactly}", "{at_least}"]
        rows.push(period_labels(series, period) + counts)
      }
    }
  }

  Sheet { columns, rows }
}

fn pauses_sheet(all: [Pause], segments: Segments, covered: Span) -> Sheet {
  columns = [words("segment"), words("date"), number("mag"), words("from"), words("through")]

  var rows = List<List<Text>>()
  for segment, name in segments.names {
    for pause in pauses.of_segment(all, segments.boxes, segment) {
      span = pause.span(covered) else continue
      magnitude = magnitudes.format(pause.magnitude)
      rows.push([name, "{pause.day}", magnitude, "{span.first}", "{span.last}"])
    }
  }

  Sheet { columns, rows }
}

fn period_labels(series: Series, period: Period) -> List<Text> {
  [series.segment, series.band, "{period.span.first}", "{period.span.last}"]
}

fn rate(period: Period, count: F64) -> Text { per_year(count, period.basis.days).to_fixed(2) }

// Seeing no events doesn't show that the fault is silent, so that has the error of one event.
fn rate_error(period: Period, count: F64) -> Text { rate(period, max(count, 1.0).sqrt()) }

table note(estimate: Estimate) -> Str {
  :found(_, _)       => ""
  :too_few_events    => "too few events"
  :no_steady_decline => "too few events decline steadily"
}
