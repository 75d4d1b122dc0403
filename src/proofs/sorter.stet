// Facts about adding up a sorter's counts.
part of sorter

proof fn gain_raises_total(before: Sorter, after: Sorter, fate: Size, magnitude: Magnitude) {
  require after.has_gained(before, fate, magnitude) and fate < before.ends.size
  claim after.total() == before.total() + 1

  prove every count in 0..=before.ends.size {
    range_list(0, count).sum(each => after.at_least(each, lowest))
      == range_list(0, count).sum(each => before.at_least(each, lowest)) + Int(fate < count)
  }
}

proof fn matching_splits(fates: [i32], events: [Magnitude], from: Size, to: Size) {
  require from <= to <= fates.size == events.size
  claim every fate: Size, threshold: Magnitude {
    matching(fates, events, to, fate, threshold)
      == matching(fates, events, from, fate, threshold)
        + matching(fates[from..], events[from..], to - from, fate, threshold)
  }
}
