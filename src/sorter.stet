// Gathers magnitudes in a tray for each fate, and tallies each tray as it fills. So the vector code
// gets them side by side, and the memory doesn't grow with the catalog.
import ./catalog { Event }
import ./magnitudes { Magnitude }
import ./periods { Span }
import ./survey { Omission, Plan, Survey }

const tray_size = 1024
const reserved_trays = 1024

pub type Sorter {
  survey: Survey,
  // For each fate, the position in `trays` after its last magnitude, or 0 if it has no tray.
  ends: List<Size>,
  trays: List<Magnitude>,
}

pub fn Sorter.new(plan: Plan) -> Sorter {
  cell_count = plan.cell_count()
  fate_count = cell_count + Omission.all.size

  // Unused room takes no memory, but the smaller lists that growing leaves behind would.
  var trays = List<Magnitude>()
  trays.reserve(min(fate_count, reserved_trays) * tray_size)
  Sorter { survey: Survey.new(cell_count), ends: List.filled(fate_count, 0), trays }
}

pub fn Sorter.add(edit self, plan: Plan, event: Event) {
  @see(Span { first: event.day, last: event.day })
  @put(plan.fate(event), event.magnitude else 0)
}

pub fn Sorter.see(edit self, days: Span) { @survey.see(days) }

pub fn Sorter.seen(self) -> Span? { @survey.seen }

// The magnitude of an event that's left out isn't used.
pub inline fn Sorter.put(edit self, fate: Size, magnitude: Magnitude) {
  var at = @ends[fate]
  if at % tray_size == 0 { at = @empty_tray(fate) }
  @trays[at] = magnitude
  @ends[fate] = at + 1
}

// Like `put` for each.
pub fn Sorter.put_all(edit self, fates: [i32], events: [Magnitude]) {
  require events.size == fates.size

  var from: Size = 0
  while from < fates.size {
    to = from + put_while_room(edit @ends, edit @trays, fates[from..], events[from..])
    if to < fates.size { @put(Size(fates[to]), events[to]) }
    from = to + 1
  }
}

// Stops at a fate that has no room, and returns how many it put.
fn put_while_room(
  edit ends: [Size],
  edit trays: [Magnitude],
  fates: [i32],
  events: [Magnitude],
) -> Size {
  require events.size == fates.size

  for at, fate in fates {
    place = ends[fate]
    if place % tray_size == 0 { return at }
    ends[fate] = place + 1

    // Stores that miss the cache wait for one another, and prefetches don't.
    trays.prefetch(place)
    trays[place] = events[at]
  }

  fates.size
}

// Returns all the events that were added since the last call.
pub fn Sorter.take_survey(edit self) -> Survey {
  for fate in 0..@ends.size {
    if @ends[fate] != 0 { _ = @empty_tray(fate) }
  }

  @ends.fill(0)
  @trays.clear()
  replace(edit @survey, Survey.new(@cell_count()))
}

// Empties a fate's tray into the survey, or makes it a tray. Returns where that starts.
fn Sorter.empty_tray(edit self, fate: Size) -> Size {
  end = @ends[fate]
  if end == 0 {
    @trays.grow_by(tray_size, 0)
    return @trays.size - tray_size
  }

  start = (end - 1).round_down(tray_size)
  if fate < @cell_count() {
    @survey.count(fate, @trays[start..end])
  } else {
    @survey.leave_out(Omission.all[fate - @cell_count()], end - start)
  }

  start
}

fn Sorter.cell_count(self) -> Size { @ends.size - Omission.all.size }
