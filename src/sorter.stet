// Gathers magnitudes in a tray for each fate, and tallies each tray as it fills. So the vector code
// gets them side by side, and the memory doesn't grow with the catalog.
part proofs/sorter

import time { Date }
import ./catalog { Event }
import ./magnitudes { Magnitude, lowest }
import ./plans { Omission, Plan }
import ./row_days { RowDays }
import ./survey { Survey }

const tray_size = 1024
const reserved_trays = 1024

pub type Sorter {
  survey: Survey,
  // For each fate, the position in `trays` after its last magnitude, or 0 if it has no tray.
  ends: List<Size>,
  trays: List<Magnitude>,
}
  claim @ends.size == @survey.fate_count()
  claim are_own_trays(@ends, @trays.size)

// Each fate's tray is in the list, and isn't another's.
spec fn are_own_trays(ends: [Size], room: Int) -> Bool {
  room % tray_size == 0
    and (every end in ends { end <= room })
    and every one in 0..ends.size, other in 0..ends.size {
      one == other
        or ends[one] == 0
        or ends[other] == 0
        or tray_start(ends[one]) != tray_start(ends[other])
    }
}

spec fn tray_start(end: Int) -> Int { (end - 1) / tray_size * tray_size }

// The magnitudes in a fate's tray.
spec fn waiting(ends: [Size], trays: [Magnitude], fate: Int) -> [Magnitude] {
  end = ends.get(fate) else return []
  if 0 < end <= trays.size { trays[tray_start(end)..end] } else { [] }
}

pub spec fn Sorter.cells(self) -> Int { @survey.cell_count() }

// As `Survey.at_least`, of the events that are tallied and those that are waiting.
pub spec fn Sorter.at_least(self, fate: Int, threshold: Magnitude) -> Int {
  @survey.at_least(fate, threshold)
    + waiting(@ends, @trays, fate).count(event => event >= floor(@cells(), fate, threshold))
}

pub spec fn Sorter.total(self) -> Int {
  range_list(0, @ends.size).sum(fate => @at_least(fate, lowest))
}

pub spec fn Sorter.has_seen(self, day: Date) -> Bool { @survey.has_seen(day) }

pub spec fn Sorter.has_seen_all(self, before: Sorter) -> Bool {
  if before.seen().span() is some(days) { @has_seen(days.first) and @has_seen(days.last) }
}

// An event that's left out counts at every threshold.
pub spec fn floor(cells: Int, fate: Int, threshold: Magnitude) -> Magnitude {
  if fate < cells { threshold } else { lowest }
}

// Whether the only change from `before` is one more event.
pub spec fn Sorter.has_gained(self, before: Sorter, gained: Int, magnitude: Magnitude) -> Bool {
  @survey.has_fates_of(before.survey) and every fate: Size, threshold: Magnitude {
    @at_least(fate, threshold)
      == before.at_least(fate, threshold)
        + Int(fate == gained and magnitude >= floor(@cells(), fate, threshold))
  }
}

pub fn Sorter.new(plan: Plan) -> Sorter {
  claim result.cells() == plan.cells() and result.seen().span() is none
  claim every fate: Size, threshold: Magnitude { result.at_least(fate, threshold) == 0 }

  empty = Survey.empty_for(plan)
  fate_count = empty.fate_count()

  // Unused room takes no memory, but the smaller lists that growing leaves behind would.
  var trays = List<Magnitude>()
  trays.reserve(min(fate_count, reserved_trays) * tray_size)
  Sorter { survey: empty, ends: List.filled(fate_count, 0), trays }
}

pub fn Sorter.add(edit self, plan: Plan, event: Event) {
  claim @has_gained(old self, plan.fate_of(event), event.magnitude else 0)
  claim @total() == (old self).total() + 1
  claim @has_seen(event.day) and @has_seen_all(old self)

  @add_as(plan.fate(event), event)
}

pub fn Sorter.add_as(edit self, fate: Size, event: Event) {
  claim @has_gained(old self, fate, event.magnitude else 0)
  claim @total() == (old self).total() + 1
  claim @has_seen(event.day) and @has_seen_all(old self)

  spec before = self
  @see(event.day)
  @put(fate, event.magnitude else 0)
  proof gain_raises_total(before, self, fate, event.magnitude else 0)
}

pub fn Sorter.see(edit self, day: Date) {
  claim @has_seen(day) and @has_seen_all(old self)
  claim @cells() == (old self).cells()
  claim every fate: Size, threshold: Magnitude {
    @at_least(fate, threshold) == (old self).at_least(fate, threshold)
  }

  @survey.see(day)
}

pub fn Sorter.seen(self) -> read RowDays { @survey.seen }

// The magnitude of an event that's left out isn't used.
pub inline fn Sorter.put(edit self, fate: Size, magnitude: Magnitude) {
  claim @has_gained(old self, fate, magnitude) and @seen() == (old self).seen()

  var at = @ends[fate]
  if at % tray_size == 0 { at = @empty_tray(fate) }
  @trays[at] = magnitude
  @ends[fate] = at + 1
}

// Like `put` for each.
pub fn Sorter.put_all(edit self, fates: [i32], events: [Magnitude]) {
  require events.size == fates.size
  claim @has_gained_all(old self, fates, events, fates.size) and @seen() == (old self).seen()

  var from: Size = 0
  while from < fates.size {
    invariant @has_gained_all(old self, fates, events, min(from, fates.size))
      and @seen() == (old self).seen()

    to = from + put_while_room(edit @ends, edit @trays, fates[from..], events[from..])
    proof matching_splits(fates, events, from, to)
    prove @has_gained_all(old self, fates, events, to)
    if to < fates.size { @put(Size(fates[to]), events[to]) }
    from = to + 1
  }
}

// Whether the only change from `before` is the first `count` of these events.
pub spec fn Sorter.has_gained_all(
  self,
  before: Sorter,
  fates: [i32],
  events: [Magnitude],
  count: Int,
) -> Bool {
  @cells() == before.cells() and every fate: Size, threshold: Magnitude {
    @at_least(fate, threshold)
      == before.at_least(fate, threshold)
        + matching(fates, events, count, fate, floor(@cells(), fate, threshold))
  }
}

// How many of the first `count` events have this fate, and are at or above the threshold.
pub spec fn matching(
  fates: [i32],
  events: [Magnitude],
  count: Int,
  fate: Int,
  threshold: Magnitude,
) -> Int {
  range_list(0, count).count(
    at => fates.get(at) is some(own)
      and own == fate
      and events.get(at) is some(event)
      and event >= threshold
  )
}

// Stops at a fate that has no room, and returns how many it put.
fn put_while_room(
  edit ends: [Size],
  edit trays: [Magnitude],
  fates: [i32],
  events: [Magnitude],
) -> Size {
  require events.size == fates.size
  proved require are_own_trays(ends, trays.size)
  claim result <= fates.size and are_own_trays(ends, trays.size)
  claim every fate: Size, threshold: Magnitude {
    waiting(ends, trays, fate).count(event => event >= threshold)
      == waiting(old ends, old trays, fate).count(event => event >= threshold)
        + matching(fates, events, result, fate, threshold)
  }

  for at, fate in fates {
    invariant are_own_trays(ends, trays.size)
    invariant every each: Size, threshold: Magnitude {
      waiting(ends, trays, each).count(event => event >= threshold)
        == waiting(old ends, old trays, each).count(event => event >= threshold)
          + matching(fates, events, at, each, threshold)
    }

    place = ends[fate]
    if place % tray_size == 0 { return at }
    ends[fate] = place + 1

    // Stores that miss the cache wait for one another, and prefetches don't.
    trays.prefetch(place)
    trays[place] = events[at]
  }

  fates.size
}

// Returns all the events that were added since the last call.
pub fn Sorter.take_survey(edit self) -> Survey {
  claim result.read == (old self).total()
  claim result.cell_count() == @cells() == (old self).cells()
  claim result.seen == (old self).seen() and @seen().span() is none
  claim every fate: Size, threshold: Magnitude {
    result.at_least(fate, threshold) == (old self).at_least(fate, threshold)
      and @at_least(fate, threshold) == 0
  }

  for fate in 0..@ends.size {
    invariant @ends == old @ends and @trays == old @trays and @seen() == (old self).seen()
    invariant every each: Size, threshold: Magnitude {
      @survey.at_least(each, threshold)
        == if each < fate {
          (old self).at_least(each, threshold)
        } else {
          (old @survey).at_least(each, threshold)
        }
    }

    if @ends[fate] != 0 { _ = @empty_tray(fate) }
  }

  @ends.fill(0)
  @trays.clear()
  proof survey.fates_add_up(@survey)
  replace(edit @survey, Survey.new(@survey.cell_count(), @survey.incomplete.size))
}

// Empties a fate's tray into the survey, or makes it a tray. Returns where that starts.
fn Sorter.empty_tray(edit self, fate: Size) -> Size {
  claim @ends == old @ends and @seen() == (old self).seen()
  claim if @ends[fate] == 0 {
    result == old @trays.size
      and @trays.size == result + tray_size
      and @trays[..result] == old @trays
  } else {
    result == tray_start(@ends[fate]) and @trays == old @trays
  }

  claim every each: Size, threshold: Magnitude {
    @survey.at_least(each, threshold)
      == if each == fate {
        (old self).at_least(each, threshold)
      } else {
        (old @survey).at_least(each, threshold)
      }
  }

  end = @ends[fate]
  if end == 0 {
    @trays.grow_by(tray_size, 0)
    return @trays.size - tray_size
  }

  start = (end - 1).round_down(tray_size)
  if fate < @survey.cell_count() {
    @survey.count(fate, @trays[start..end])
  } else {
    @survey.leave_out(Omission.numbered(fate - @survey.cell_count()), end - start)
  }

  start
}
