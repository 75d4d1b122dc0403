import random

// The plain version takes one event at a time, for each threshold.
fn expect_plain_answers(events: [Magnitude]) {
  tally = Tally.of(events)
  expect tally.total() == events.size
  for threshold in lowest..=highest {
    var at_least = 0, exactly = 0, excess = 0
    for event in events {
      if event == threshold { exactly += 1 }
      if event >= threshold {
        at_least += 1
        excess += Int(event) - threshold
      }
    }

    expect tally.at_least(Magnitude(threshold)) == at_least
    expect tally.exactly(Magnitude(threshold)) == exactly
    expect tally.excess_over(Magnitude(threshold)) == excess
  }
}

test "counts and sums match the plain version" (events: List<Magnitude>) {
  expect_plain_answers(events)
}

test "they match for any span of magnitudes" (a: Magnitude, b: Magnitude, size: u8, seed: u8) {
  var rng = random.new(seed)
  span = (Int(a) - b).abs() + 1
  expect_plain_answers(List.filled_by(size, _ => Magnitude(min(a, b) + rng.below(span))))
}

test "they match on each side of a vector's end and a block's end" {
  size = each(0, lanes, block_size, 2 * block_size) + each(0, 1, lanes - 1)
  var rng = random.new(1)
  expect_plain_answers(List.filled_by(size, _ => Magnitude(lowest + rng.below(bin_count))))
}

test "a lane's counter doesn't overflow when every event is above every threshold" {
  var events = List.filled(block_size + lanes, Magnitude(highest))
  events[0] = lowest
  expect_plain_answers(events)
}
