// One core's share of the work: it turns pieces of the catalog into a survey.
import ./catalog { Columns }
import ./row { Row }
import ./sorter { Sorter }
import ./survey { Plan, Survey }

// What all the scanners share.
pub data Job { plan: Plan, columns: Columns }

pub type Scanner { sorter: Sorter, periods_met: Set<Size> = Set() }

pub fn Scanner.new(job: Job) -> Scanner { Scanner { sorter: Sorter.new(job.plan) } }

// Reads whole rows, and fails at the first bad one.
pub fn Scanner.read(edit self, job: Job, text: [u8], first_line: Int) {
  var at: Size = 0
  while at < text.size { at = @read_row(job, text, at) else break }
  if at == text.size { return }

  line = first_line + text[..at].count(byte => byte == '\n')
  for event in job.columns.events(text[at..], line) { @sorter.add(job.plan, event) }
}

// Reads a row or a blank line, and returns where the next starts.
fn Scanner.read_row(edit self, job: Job, text: [u8], start: Size) -> Size? {
  if row.past_line_end(text, start) is some(next) { return next }
  found = try Row.at(text, start, job.columns)
  @sorter.add(job.plan, try found.event(text))
  found.next
}

pub fn Scanner.take_survey(edit self) -> Survey { @sorter.take_survey() }

// A catalog is usually in order of time, or the reverse. So on reaching a new period, a scanner has
// finished with the cells that it holds, and can save their memory by handing them in.
pub fn Scanner.take_finished(edit self, plan: Plan) -> Survey? {
  seen = try @sorter.seen()
  met_before = @periods_met.size
  for day in [seen.first, seen.last] { @periods_met.add(plan.changes.find_period(day)) }
  if @periods_met.size > met_before { @take_survey() } else { none }
}
