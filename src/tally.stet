// Threshold tallies and magnitude sums, in vector code. The plain version is in tally.tests.
import ./magnitudes { Magnitude, bin_count, highest, lowest }

const lanes = 32
const thresholds_per_pass = 8   // Their counters and limits fill AVX2's registers.
const block_size = 255 * lanes  // A lane's counter is one byte. A block also fits in the L1 cache.

// How many events there are at or above each magnitude.
pub type Tally { counts: [Size; bin_count] }

pub fn Tally.of(events: [Magnitude]) -> Tally {
  tested claim every threshold: Magnitude {
    result.at_least(threshold) == events.count(event => event >= threshold)
  }

  var counts: [Size; bin_count] = [0; bin_count]
  for block in events.chunks(block_size) { add_block(edit counts, block) }
  Tally { counts }
}

pub fn Tally.total(self) -> Size { @at_least(lowest) }

pub fn Tally.at_least(self, threshold: Magnitude) -> Size { @counts[Int(threshold) - lowest] }

pub fn Tally.exactly(self, magnitude: Magnitude) -> Int {
  @at_least(magnitude) - if magnitude < highest { @at_least(magnitude + 1) } else { 0 }
}

// The sum, in tenths, of how far each event is above the threshold. An event that's n tenths above
// it is in n of the higher tallies, so adding those gives the sum without another pass.
pub simd fn Tally.excess_over(self, threshold: Magnitude) -> Int {
  var sum = 0
  for count in @counts[Int(threshold) - lowest + 1..] { sum += count }
  sum
}

simd fn add_block(edit counts: [Size; bin_count], block: [Magnitude]) {
  require block.size <= block_size

  // Only the thresholds between a block's smallest and largest events need a pass.
  var smallest: Magnitude = highest, largest: Magnitude = lowest
  for event in block {
    (smallest, largest) = (min(smallest, event), max(largest, event))
  }

  for threshold in lowest..=Int(smallest) { counts[threshold - lowest] += block.size }

  var floor = smallest
  while floor < largest {
    above = count_above(block, floor)
    passed = min(thresholds_per_pass, Int(largest) - floor)
    for step in 0..passed { counts[Int(floor) + step + 1 - lowest] += above[step] }
    floor = Magnitude(floor + passed)
  }
}

// Counts the events above `floor`, above `floor + 1`, and so on, with one load for all of them.
inline fn count_above(block: [Magnitude], floor: Magnitude) -> [Size; thresholds_per_pass] {
  require block.size <= block_size

  var counters = [[u8(0); lanes]; thresholds_per_pass], at: Size = 0
  while at + lanes <= block.size {
    for step in 0..thresholds_per_pass {
      limit = floor + i8(step)
      for lane in 0..lanes {
        // A vector compare gives 255 for true, and subtracting that adds 1 in one instruction.
        mask: u8 = if block[at + lane] > limit { 255 } else { 0 }
        counters[step][lane] = counters[step][lane] -% mask
      }
    }

    at += lanes
  }

  var totals: [Size; thresholds_per_pass] = [0; thresholds_per_pass]
  for step in 0..thresholds_per_pass {
    var total: u16 = 0
    for lane in 0..lanes { total += u16(counters[step][lane]) }
    totals[step] = Int(total) + block[at..].count(event => event > floor + i8(step))
  }

  totals
}
