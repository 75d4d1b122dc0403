// What each row of a batch should add to the counts.
part of scanner

spec fn event_at(job: Job, text: [u8], start: Size) -> Event? {
  if row.past_line_end(text, start) is not none { return none }
  found = try Row.at(text, start, job.columns)
  found.event(text)
}

// It's none for a row that can't be read by itself.
spec fn row_end(job: Job, text: [u8], start: Size) -> Size? {
  if event_at(job, text, start) is none {
    row.past_line_end(text, start)
  } else {
    Row.at(text, start, job.columns)?.next
  }
}

spec fn counts_by_itself(
  job: Job,
  text: [u8],
  start: Size,
  fate: Int,
  threshold: Magnitude,
) -> Bool {
  event_at(job, text, start) is some(event)
    and job.plan.fate_of(event) == fate
    and (event.magnitude else 0) >= threshold
}

// How many of a batch's first rows have this fate, and are at or above the threshold.
spec fn rows_counting(
  batch: Batch,
  job: Job,
  text: [u8],
  end: Size,
  count: Int,
  fate: Int,
  threshold: Magnitude,
) -> Int {
  range_list(0, count).count(at => {
    if batch.is_odd(at) {
      end <= text.size and counts_by_itself(job, text[..end], batch.start_of(at), fate, threshold)
    } else {
      0 <= at < lines.max_rows and batch.fates()[at] == fate and batch.magnitudes()[at] >= threshold
    }
  })
}

spec fn Scanner.has_read(
  self,
  before: Sorter,
  job: Job,
  text: [u8],
  end: Size,
  count: Int,
) -> Bool {
  @sorter.cells() == before.cells() and every fate: Size, threshold: Magnitude {
    @sorter.at_least(fate, threshold)
      == before.at_least(fate, threshold)
        + rows_counting(@batch, job, text, end, count, fate, floor(before.cells(), fate, threshold))
  }
}

// Whether the batch's first rows follow one another, and `at` is just after them.
spec fn Scanner.stops_at(
  self,
  job: Job,
  text: [u8],
  end: Size,
  count: lines.RowCount,
  at: Size,
) -> Bool {
  (every next in 1..count { @end_of(job, text, end, next - 1) == @batch.start_of(next) })
    and if count == 0 { at == @batch.start_of(0) } else { @end_of(job, text, end, count - 1) == at }
}

// An odd row may not end where the batch has the next one start.
spec fn Scanner.end_of(self, job: Job, text: [u8], end: Size, at: lines.RowCount) -> Size? {
  if not @batch.is_odd(at) { return @batch.start_of(min(at + 1, lines.max_rows)) }
  if end <= text.size { row_end(job, text[..end], @batch.start_of(at)) } else { none }
}

proof fn run_adds_up(
  batch: Batch,
  job: Job,
  text: [u8],
  end: Size,
  from: lines.RowCount,
  to: lines.RowCount,
) {
  require from <= to and every at in from..to { not batch.is_odd(at) }
  claim every fate: Size, threshold: Magnitude {
    rows_counting(batch, job, text, end, to, fate, threshold)
      == rows_counting(batch, job, text, end, from, fate, threshold) + matching(
        batch.fates()[from..to],
        batch.magnitudes()[from..to],
        to - from,
        fate,
        threshold,
      )
  }
}
