// Lays out the results as tables.
import unicode
import ./completeness { Estimate }
import ./magnitudes
import ./periods { Span }
import ./survey { Series, Survey }

data Column { heading: Text, align: unicode.Align }
pub type Sheet { columns: List<Column>, rows: List<List<Text>> }

fn words(heading: Str) -> Column { Column { heading, align: :left } }
fn number(heading: Str) -> Column { Column { heading, align: :right } }

pub fn Sheet.aligned(self) -> Text {
  headings = @columns.map(column => column.heading)
  unicode.format_table([headings] + @rows, @columns.map(column => column.align))
}

pub fn summary(survey: Survey, covered: Span) -> Text {
  "Counted {survey.counted()} of {survey.read} events, from {covered.first} through {covered.last}.\n"
    + "Left out: {survey.outside_dates} outside those dates, "
    + "{survey.outside_segments} outside the segments, "
    + "{survey.incomplete} with no depth or magnitude.\n"
}

pub fn periods_sheet(all: [Series]) -> Sheet {
  columns = ["segment", "depth_km", "from", "through"].map(words)
    + ["events", "cutoff", "complete", "b", "b_error"].map(number)
    + [words("note")]

  var rows = List<List<Text>>()
  for series in all {
    for period in series.periods {
      var row: List<Text> = [
        series.segment,
        series.band,
        "{period.span.first}",
        "{period.span.last}",
      ]
      row.push("{period.tally.total()}")
      if period.estimate is :found(cutoff, slope) {
        row.append([magnitudes.format(cutoff), "{period.tally.at_least(cutoff)}"])
        row.append([slope.value.to_fixed(2), slope.error.to_fixed(3)])
      }

      row.grow_to(columns.size - 1, "")
      row.push(note(period.estimate))
      rows.push(row)
    }
  }

  Sheet { columns, rows }
}

table note(estimate: Estimate) -> Str {
  :found(_, _)       => ""
  :too_few_events    => "too few events"
  :no_steady_decline => "no steady decline"
}
