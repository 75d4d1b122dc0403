// One core's share of the work: it turns pieces of the catalog into a survey.
part proofs/scanner

import ./batch { Batch, Rules }
import ./catalog { Columns, Event }
import ./lines
import ./magnitudes { Magnitude }
import ./plans { Plan }
import ./row { Row }
import ./sorter { Sorter, floor, matching }
import ./survey { Survey }

// What all the scanners share.
pub type Job { pub readonly plan: Plan, columns: Columns, rules: Rules? }
  claim if @rules is some(rules) { identical(rules.plan, @plan) }

pub fn Job.new(plan: Plan, columns: Columns) -> Job { Job { plan, columns, rules: Rules.of(plan) } }

pub type Scanner { batch: Batch, sorter: Sorter, periods_met: Set<Size> = Set() }

pub fn Scanner.new(job: Job) -> Scanner {
  Scanner { batch: Batch.new(), sorter: Sorter.new(job.plan) }
}

// Reads the whole rows from `start` to `end`, and fails at the first bad one. It's quicker if the
// rest of `text` has what follows them in the file.
//
// There are three ways to read a row, and each leaves what it can't do to the next, slower one.
pub fn Scanner.read(edit self, job: Job, text: [u8], start: Size, end: Size, first_line: Int) {
  require start <= end <= text.size

  var at = start
  while at < end {
    base = at.round_down(lines.block_size)
    next = base + @read_batch(job, text[base..], at - base, end - base)
    at = if next > at { next } else { @read_row(job, text[..end], at) else break }
  }

  if at == end { return }
  line = first_line + text[start..at].count(byte => byte == '\n')
  for event in job.columns.events(text[at..end], line) { @sorter.add(job.plan, event) }
}

// Returns where it stopped.
fn Scanner.read_batch(edit self, job: Job, text: [u8], start: lines.Skew, end: Size) -> Size {
  claim @sorter.cells() == (old @sorter).cells()

  // Each of the batch's rows up to there is counted once, by vector code or else by itself.
  claim if job.rules is none {
    result == start and @sorter == old @sorter
  } else {
    any count in 0..=@batch.count {
      @has_read(old @sorter, job, text, end, count) and @stops_at(job, text, end, count, result)
    }
  }

  rules = job.rules else return start
  @batch.read(rules, job.columns, text, start, end)
  see_days(edit @sorter, @batch)

  var from: lines.RowCount = 0
  loop {
    invariant from <= @batch.count and @has_read(old @sorter, job, text, end, from)
    invariant @stops_at(job, text, end, from, @batch.start_of(from))

    odd = @batch.next_odd(from)
    @sorter.put_all(@batch.fates()[from..odd], @batch.magnitudes()[from..odd])
    proof run_adds_up(@batch, job, text, end, from, odd)
    prove @has_read(old @sorter, job, text, end, odd)
    at = @batch.start_of(odd)
    prove @stops_at(job, text, end, odd, at)
    if odd == @batch.count { return at }
    next = @read_row(job, text[..end], at) else return at
    prove @has_read(old @sorter, job, text, end, odd + 1)
      and @stops_at(job, text, end, odd + 1, next)
    if next != @batch.start_of(odd + 1) { return next }
    from = odd + 1
  }
}

// A day within a run changes nothing, so most batches only need their first and last days seen.
fn see_days(edit sorter: Sorter, batch: Batch) {
  claim sorter.cells() == (old sorter).cells()
  claim every fate: Size, threshold: Magnitude {
    sorter.at_least(fate, threshold) == (old sorter).at_least(fate, threshold)
  }

  days = batch.days else return
  sorter.see(days.first)
  sorter.see(days.last)
  earliest = sorter.seen().run_of(days.first) else panic("it was just seen")
  latest = sorter.seen().run_of(days.last) else panic("it was just seen")
  if earliest == latest { return }
  for day in batch.days_between(earliest.last, latest.first) { sorter.see(day) }
}

// Reads a row or a blank line, and returns where the next starts.
fn Scanner.read_row(edit self, job: Job, text: [u8], start: Size) -> Size? {
  claim result == row_end(job, text, start) and @sorter.cells() == (old @sorter).cells()
  claim every fate: Size, threshold: Magnitude {
    @sorter.at_least(fate, threshold)
      == (old @sorter).at_least(fate, threshold)
        + Int(counts_by_itself(job, text, start, fate, floor(@sorter.cells(), fate, threshold)))
  }

  if row.past_line_end(text, start) is some(next) { return next }
  found = try Row.at(text, start, job.columns)
  @sorter.add(job.plan, try found.event(text))
  found.next
}

pub fn Scanner.take_survey(edit self) -> Survey { @sorter.take_survey() }

// A catalog is usually in order of time, or the reverse. So on reaching a new period, a scanner has
// finished with the cells that it holds, and can save their memory by handing them in.
pub fn Scanner.take_finished(edit self, plan: Plan) -> Survey? {
  // An event is handed in or kept, and never both.
  claim every fate: Size, threshold: Magnitude {
    handed_in = if result is some(finished) { finished.at_least(fate, threshold) } else { 0 }
    handed_in + @sorter.at_least(fate, threshold) == (old @sorter).at_least(fate, threshold)
  }

  seen = try @sorter.seen().span()
  met_before = @periods_met.size
  for day in [seen.first, seen.last] { @periods_met.add(plan.changes.find_period(day)) }
  if @periods_met.size > met_before { @take_survey() } else { none }
}
