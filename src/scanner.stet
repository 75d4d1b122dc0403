// One core's share of the work: it turns pieces of the catalog into a survey.
import ./batch { Batch, Rules }
import ./catalog { Columns }
import ./lines
import ./row { Row }
import ./sorter { Sorter }
import ./survey { Plan, Survey }

// What all the scanners share.
pub type Job { pub readonly plan: Plan, columns: Columns, rules: Rules? }

pub fn Job.new(plan: Plan, columns: Columns) -> Job { Job { plan, columns, rules: Rules.of(plan) } }

pub type Scanner { batch: Batch, sorter: Sorter, periods_met: Set<Size> = Set() }

pub fn Scanner.new(job: Job) -> Scanner {
  Scanner { batch: Batch.new(), sorter: Sorter.new(job.plan) }
}

// Reads the whole rows from `start` to `end`, and fails at the first bad one. It's quicker if the
// rest of `text` has what follows them in the file.
//
// There are three ways to read a row, and each leaves what it can't do to the next, slower one.
pub fn Scanner.read(edit self, job: Job, text: [u8], start: Size, end: Size, first_line: Int) {
  require start <= end <= text.size

  var at = start
  while at < end {
    base = at.round_down(lines.block_size)
    next = base + @read_batch(job, text[base..], at - base, end - base)
    at = if next > at { next } else { @read_row(job, text[..end], at) else break }
  }

  if at == end { return }
  line = first_line + text[start..at].count(byte => byte == '\n')
  for event in job.columns.events(text[at..end], line) { @sorter.add(job.plan, event) }
}

// Returns where it stopped.
fn Scanner.read_batch(edit self, job: Job, text: [u8], start: lines.Skew, end: Size) -> Size {
  rules = job.rules else return start
  @batch.read(rules, job.columns, text, start, end)
  if @batch.days is some(days) { @sorter.see(days) }

  var from: lines.RowCount = 0
  loop {
    odd = @batch.next_odd(from)
    @sorter.put_all(@batch.fates()[from..odd], @batch.magnitudes()[from..odd])
    at = @batch.start_of(odd)
    if odd == @batch.count { return at }
    next = @read_row(job, text[..end], at) else return at
    if next != @batch.start_of(odd + 1) { return next }
    from = odd + 1
  }
}

// Reads a row or a blank line, and returns where the next starts.
fn Scanner.read_row(edit self, job: Job, text: [u8], start: Size) -> Size? {
  if row.past_line_end(text, start) is some(next) { return next }
  found = try Row.at(text, start, job.columns)
  @sorter.add(job.plan, try found.event(text))
  found.next
}

pub fn Scanner.take_survey(edit self) -> Survey { @sorter.take_survey() }

// A catalog is usually in order of time, or the reverse. So on reaching a new period, a scanner has
// finished with the cells that it holds, and can save their memory by handing them in.
pub fn Scanner.take_finished(edit self, plan: Plan) -> Survey? {
  seen = try @sorter.seen()
  met_before = @periods_met.size
  for day in [seen.first, seen.last] { @periods_met.add(plan.changes.find_period(day)) }
  if @periods_met.size > met_before { @take_survey() } else { none }
}
