// Lays out the results as tables.
import csv
import parallel
import unicode
import ./comparison { Comparison }
import ./completeness { Estimate, Slope }
import ./magnitudes { Magnitude, highest, lowest }
import ./pauses { Pause }
import ./periods { Span, per_year }
import ./plans { Plan }
import ./results { Background, Period, Series }
import ./segments { Segments }
import ./survey { Survey }

data Column { heading: Text, align: unicode.Align }
type Sheet { columns: List<Column>, rows: List<List<Text>> }

fn words(heading: Str) -> Column { Column { heading, align: :left } }
fn number(heading: Str) -> Column { Column { heading, align: :right } }

fn Sheet.aligned(take self) -> Text {
  var rows = take @rows
  rows.insert(0, @columns.map(column => column.heading))
  unicode.format_table(rows, @columns.map(column => column.align))
}

fn Sheet.as_csv(self) -> Text {
  var writer = csv.Writer.for_programs(',', line_ending: :lf)
  writer.write_row(@columns.map(column => column.heading))
  for row in @rows { writer.write_row(row) }
  writer.take_text()
}

// All that a run found. It has a background just if there are windows.
pub data Report {
  plan: read Plan,
  survey: read Survey,
  covered: Span,
  all_series: List<Series>,
  background: read Background? = none,
  min_mag: Magnitude? = none,
}

pub fn Report.summary(self) -> Text {
  incomplete = @survey.incomplete.sum()
  var text = "Counted {@survey.counted()} of {@survey.read} events, "
    + "from {@covered.first} through {@covered.last}.\n"
    + "Left out: {@survey.outside_dates} outside those dates, "
    + "{@survey.outside_segments} outside the segments, "
    + "{incomplete} with no depth or magnitude.\n"

  if incomplete > 0 {
    by_period = @survey.incomplete_by_period(@plan, @covered)
    parts = by_period.map(((span, count)) => "{count} from {span.first}")
    text.add("No depth or magnitude, by period: {parts.join(", ")}.\n")
  }

  if @background is some(kept) {
    aftershocks = @survey.counted() - kept.independent.counted()
    text.add("Left out on paused days: {@survey.paused}. ")
    text.add("Aftershocks among those counted: {aftershocks}.\n")
  }

  text
}

pub fn Report.for_people(self) -> Text {
  (rates_from, compared_from) = if @min_mag is none {
    ("the highest cutoff of each segment and depth band", "the higher of their two cutoffs")
  } else {
    ("min_mag", "min_mag")
  }

  "Cutoffs and slopes, with yearly rates from {rates_from}\n"
    + @sheet(:periods).aligned()
    + "\nEach period against the one before, from {compared_from}\n"
    + @sheet(:comparisons).aligned()
}

pub type Table = periods | comparisons | counts | pauses

pub fn Report.as_csv(self, which: Table) -> Text { @sheet(which).as_csv() }

fn Report.sheet(self, which: Table) -> Sheet {
  match which {
    :periods => periods_sheet(@all_series, @background is not none, @min_mag)
    :comparisons => comparisons_sheet(@all_series, @min_mag)
    :counts => counts_sheet(@all_series)
    :pauses => pauses_sheet(@all_pauses(), @plan.segments, @covered)
  }
}

// Without windows, nothing makes a pause.
fn Report.all_pauses(self) -> [Pause] {
  if @background is some(kept) { kept.pauses } else { [] }
}

// Each name is its column's heading.
table PeriodColumn | align: unicode.Align | needs_windows: Bool {
  segment          | :left                | false
  depth_km         | :left                | false
  from             | :left                | false
  through          | :left                | false
  days             | :right               | true
  events           | :right               | false
  cutoff           | :right               | false
  complete         | :right               | false
  b                | :right               | false
  b_error          | :right               | false
  min_mag          | :right               | false
  independent      | :right               | true
  rate             | :right               | false
  rate_error       | :right               | false
  note             | :left                | false
}

fn periods_sheet(all: [Series], has_windows: Bool, min_mag: Magnitude?) -> Sheet {
  shown = PeriodColumn.all.filter(column => has_windows or not column.needs_windows)
  var rows = List<List<Text>>()
  for series in all {
    common = comparison.common_threshold(series.periods, min_mag)
    for period in series.periods {
      figures = Figures.of(period, common)
      rows.push(shown.map(column => column.cell(series, period, figures)))
    }
  }

  Sheet { columns: shown.map(column => Column { heading: column.name, align: column.align }), rows }
}

// What only a period with a cutoff has. `count` is its independent events from `threshold` up.
data Figures { cutoff: Magnitude, slope: Slope, threshold: Magnitude, count: Size }

fn Figures.of(period: Period, common: Magnitude?) -> Figures? {
  :found(cutoff, slope) = period.estimate else return none
  threshold = common else panic("this period has a cutoff")
  Figures { cutoff, slope, threshold, count: period.basis.independent.at_least(threshold) }
}

fn PeriodColumn.cell(self, series: Series, period: Period, figures: Figures?) -> Text {
  match (self, figures) {
    (:segment, _) => series.segment
    (:depth_km, _) => series.band
    (:from, _) => "{period.span.first}"
    (:through, _) => "{period.span.last}"
    (:days, _) => "{period.basis.days}"
    (:events, _) => "{period.tally.total()}"
    (:note, _) => note(period.basis.days, period.estimate)
    (_, none) => ""
    (:cutoff, some(found)) => magnitudes.format(found.cutoff)
    (:complete, some(found)) => "{period.tally.at_least(found.cutoff)}"
    (:b, some(found)) => found.slope.value.to_fixed(2)
    (:b_error, some(found)) => found.slope.error.to_fixed(3)
    (:min_mag, some(found)) => magnitudes.format(found.threshold)
    (:independent, some(found)) => "{found.count}"
    (:rate, some(found)) => rate(period, F64(found.count))
    (:rate_error, some(found)) => rate_error(period, F64(found.count))
  }
}

table note(unpaused_days: Size, estimate: Estimate) -> Str {
  0 | _                  => "all days paused"
  _ | :found(_, _)       => ""
  _ | :too_few_events    => "too few events"
  _ | :no_steady_decline => "too few events decline steadily"
}

table ComparisonColumn | align: unicode.Align {
  segment              | :left
  depth_km             | :left
  before               | :left
  after                | :left
  min_mag              | :right
  n_before             | :right
  n_after              | :right
  rate_before          | :right
  rate_after           | :right
  p                    | :right
  verdict              | :left
}

fn comparisons_sheet(all: [Series], min_mag: Magnitude?) -> Sheet {
  columns = ComparisonColumn.all.map(column => Column { heading: column.name, align: column.align })
  var rows = List<List<Text>>()
  for some_rows in take parallel.map(all, series => comparison_rows(series, min_mag)) {
    rows.append(some_rows)
  }

  Sheet { columns, rows }
}

// A row for each period but the first.
fn comparison_rows(series: Series, min_mag: Magnitude?) -> List<List<Text>> {
  var rows = List<List<Text>>()
  for at in 1..series.periods.size {
    after = series.periods[at]
    before = series.periods[find_before(series.periods, at)]
    compared = comparison.compare(before, after, min_mag)
    rows.push(ComparisonColumn.all.map(column => column.cell(series, before, after, compared)))
  }

  rows
}

fn ComparisonColumn.cell(
  self,
  series: Series,
  before: Period,
  after: Period,
  compared: Comparison?,
) -> Text {
  match (self, compared) {
    (:segment, _) => series.segment
    (:depth_km, _) => series.band
    (:before, _) => "{before.span.first}"
    (:after, _) => "{after.span.first}"
    (:verdict, none) => "not compared"
    (_, none) => ""
    (:min_mag, some(found)) => magnitudes.format(found.threshold)
    (:n_before, some(found)) => "{found.before}"
    (:n_after, some(found)) => "{found.after}"
    (:rate_before, some(found)) => rate(before, F64(found.before))
    (:rate_after, some(found)) => rate(after, F64(found.after))
    (:p, some(found)) => found.p_value.to_fixed(4)
    (:verdict, some(found)) => found.verdict.words
  }
}

// A period with no cutoff is passed over, so that those on each side of it are still compared. One
// that can't be compared with any is listed beside the period just before it.
fn find_before(periods: [Period], at: Int) -> Int {
  if periods[at].cutoff() is none { return at - 1 }
  periods[..at].find_last_where(period => period.cutoff() is not none) else at - 1
}

// A row for each magnitude from a period's smallest event to its largest, for plotting.
fn counts_sheet(all: [Series]) -> Sheet {
  columns = ["segment", "depth_km", "from", "through"].map(words)
    + ["mag", "exactly", "at_least"].map(number)

  var rows = List<List<Text>>()
  for series in all {
    for period in series.periods {
      for tenths in lowest..=highest {
        magnitude = Magnitude(tenths)
        (exactly, at_least) = (period.tally.exactly(magnitude), period.tally.at_least(magnitude))
        if at_least == 0 { break }
        if exactly == 0 and at_least == period.tally.total() { continue }
        counts: List<Text> = [magnitudes.format(magnitude), "{exactly}", "{at_least}"]
        rows.push(period_labels(series, period) + counts)
      }
    }
  }

  Sheet { columns, rows }
}

fn pauses_sheet(all: [Pause], segments: Segments, covered: Span) -> Sheet {
  columns = [words("segment"), words("date"), number("mag"), words("from"), words("through")]

  var rows = List<List<Text>>()
  for segment, name in segments.names {
    for pause in pauses.of_segment(all, segments.boxes, segment) {
      span = pause.span(covered) else continue
      magnitude = magnitudes.format(pause.magnitude)
      rows.push([name, "{pause.day}", magnitude, "{span.first}", "{span.last}"])
    }
  }

  Sheet { columns, rows }
}

fn period_labels(series: Series, period: Period) -> List<Text> {
  [series.segment, series.band, "{period.span.first}", "{period.span.last}"]
}

fn rate(period: Period, count: F64) -> Text { per_year(count, period.basis.days).to_fixed(2) }

// Seeing no events doesn't show that the fault is silent, so that has the error of one event.
fn rate_error(period: Period, count: F64) -> Text { rate(period, max(count, 1.0).sqrt()) }
