// Threshold tallies and magnitude sums, in vector code. The plain version is in tally.tests.
import ./magnitudes { Magnitude, bin_count, highest, lowest }

const lanes = 32
const thresholds_per_pass = 8   // Their counters and limits fill AVX2's registers.
const block_size = 255 * lanes  // A lane's counter is one byte. A block also fits in the L1 cache.

// How many events there are at or above each magnitude.
pub type Tally { counts: [Size; bin_count] }
  claim every higher in 0..bin_count {
    every bin in 0..higher { @counts[bin] >= @counts[higher] }
  }

pub fn Tally.of(events: [Magnitude]) -> Tally {
  claim every threshold: Magnitude {
    result.at_least(threshold) == events.count(event => event >= threshold)
  }

  claim every bin in 0..bin_count { result.counts[bin] == reaching(events, bin + lowest) }

  var tally = Tally { counts: [0; bin_count] }
  tally.add(events)
  tally
}

pub inline fn Tally.add(edit self, events: [Magnitude]) {
  claim every bin in 0..bin_count {
    @counts[bin] == (old @counts)[bin] + reaching(events, bin + lowest)
  }

  var at: Size = 0
  while at < events.size {
    invariant every bin in 0..bin_count {
      @counts[bin] == (old @counts)[bin] + reaching(events[..at], bin + lowest)
    }

    end = min(at + block_size, events.size)
    add_block(edit @counts, events[at..end])
    at = end
  }
}

pub fn Tally.merge(edit self, other: Tally) {
  claim every bin in 0..bin_count { @counts[bin] == (old @counts)[bin] + other.counts[bin] }

  for bin in 0..bin_count { @counts[bin] += other.counts[bin] }
}

pub fn Tally.total(self) -> Size { @at_least(lowest) }

pub fn Tally.at_least(self, threshold: Magnitude) -> Size { @counts[Int(threshold) - lowest] }

pub fn Tally.exactly(self, magnitude: Magnitude) -> Int {
  @at_least(magnitude) - if magnitude < highest { @at_least(magnitude + 1) } else { 0 }
}

pub proof fn exactly_is_exact(tally: Tally, events: [Magnitude], magnitude: Magnitude) {
  require every threshold: Magnitude {
    tally.at_least(threshold) == events.count(event => event >= threshold)
  }

  claim tally.exactly(magnitude) == events.count(event => event == magnitude)
}

// The sum, in tenths, of how far each event is above the threshold. An event that's n tenths above
// it is in n of the higher tallies, so adding those gives the sum without another pass.
pub simd fn Tally.excess_over(self, threshold: Magnitude) -> Int {
  claim result == @counts[threshold - lowest + 1..].sum()

  var sum = 0
  for count in @counts[Int(threshold) - lowest + 1..] { sum += count }
  sum
}

pub proof fn excess_is_exact(events: [Magnitude], threshold: Magnitude) {
  claim Tally.of(events).excess_over(threshold) == excess(events, threshold)

  higher_tallies_add_up(events, Tally.of(events).counts, threshold)
}

proof fn higher_tallies_add_up(events: [Magnitude], counts: [Size; bin_count], threshold: Int) {
  require lowest <= threshold <= highest
  require every bin in 0..bin_count { counts[bin] == reaching(events, bin + lowest) }
  claim counts[threshold - lowest + 1..].sum() == excess(events, threshold)
  decreases highest - threshold

  if threshold < highest { higher_tallies_add_up(events, counts, threshold + 1) }
}

spec fn excess(events: [Magnitude], threshold: Int) -> Int {
  events.sum(event => max(event - threshold, 0))
}

spec fn reaching(events: [Magnitude], threshold: Int) -> Int {
  events.count(event => event >= threshold)
}

simd fn add_block(edit counts: [Size; bin_count], block: [Magnitude]) {
  require block.size <= block_size
  claim every bin in 0..bin_count {
    counts[bin] == (old counts)[bin] + reaching(block, bin + lowest)
  }

  // Only the thresholds between a block's smallest and largest events need a pass.
  var smallest: Magnitude = highest, largest: Magnitude = lowest
  for at, event in block {
    invariant every earlier in block[..at] { smallest <= earlier <= largest }

    (smallest, largest) = (min(smallest, event), max(largest, event))
  }

  for threshold in lowest..Int(smallest) + 1 { counts[threshold - lowest] += block.size }

  var floor = smallest
  while floor < largest {
    invariant is_added_below(floor + 1, counts, old counts, block)

    above = count_above(block, floor)
    passed = min(thresholds_per_pass, Int(largest) - floor)
    for step in 0..passed { counts[Int(floor) + step + 1 - lowest] += above[step] }

    floor = Magnitude(floor + passed)
  }
}

spec fn is_added_below(
  threshold: Int,
  counts: [Size; bin_count],
  before: [Size; bin_count],
  block: [Magnitude],
) -> Bool {
  every bin in 0..bin_count {
    counts[bin]
      == before[bin] + if bin + lowest < threshold { reaching(block, bin + lowest) } else { 0 }
  }
}

// Counts the events above `floor`, above `floor + 1`, and so on, with one load for all of them.
inline fn count_above(block: [Magnitude], floor: Magnitude) -> [Size; thresholds_per_pass] {
  require block.size <= block_size
  claim every step in 0..thresholds_per_pass { result[step] == reaching(block, floor + 1 + step) }

  var counters = [[u8(0); lanes]; thresholds_per_pass], at: Size = 0
  while at + lanes <= block.size {
    // Each threshold has counted the rows so far.
    invariant every step in 0..thresholds_per_pass {
      has_counted(counters[step], block, at, floor + step)
    }

    for step in 0..thresholds_per_pass {
      // The thresholds before this one have counted the new row, and the rest haven't.
      invariant every other in 0..thresholds_per_pass {
        has_counted(
          counters[other],
          block,
          if other < step { at + lanes } else { at },
          floor + other,
        )
      }

      count_row(edit counters[step], block, at, floor + i8(step))
    }

    at += lanes
  }

  var totals: [Size; thresholds_per_pass] = [0; thresholds_per_pass]
  for step in 0..thresholds_per_pass {
    limit = floor + i8(step)
    var total: u16 = 0
    for lane in 0..lanes {
      invariant total == counters[step][..lane].sum()

      total += u16(counters[step][lane])
    }

    totals[step] = Int(total) + block[at..].count(event => event > limit)
  }

  totals
}

inline fn count_row(edit counters: [u8; lanes], block: [Magnitude], at: Size, limit: i8) {
  proved require at + lanes <= block.size <= block_size and has_counted(counters, block, at, limit)
  claim has_counted(counters, block, at + lanes, limit)

  for lane in 0..lanes {
    // Together, the lanes have counted every event so far.
    invariant counters.sum() == reaching(block[..at + lane], limit + 1)

    // A lane gains at most one from each row, and a block has 255 rows, so no counter wraps.
    invariant every other in lane..lanes { counters[other] * lanes <= at }

    // A vector compare gives 255 for true, and subtracting that adds 1 in one instruction.
    mask: u8 = if block[at + lane] > limit { 255 } else { 0 }
    counters[lane] = counters[lane] -% mask
  }
}

// The lanes share the count of the first `size` events, with at most one from each row.
spec fn has_counted(counters: [u8; lanes], block: [Magnitude], size: Int, limit: Int) -> Bool {
  0 <= size <= block.size
    and counters.sum() == reaching(block[..size], limit + 1)
    and every lane in 0..lanes { counters[lane] * lanes <= size }
}
