// Surveys a catalog with --windows: paused days are left out, and aftershocks are counted apart.
import parallel
import ./aftershocks { Causes, is_aftershock }
import ./catalog { Event }
import ./magnitudes { Magnitude }
import ./pauses { PausedDays }
import ./plans { Plan }
import ./results { Background }
import ./sorter { Sorter, floor }
import ./survey { Survey }
import ./windows { Windows }

// What --windows and --pause-mag ask for. With no `pause_mag`, nothing pauses a segment.
pub data Windowing { windows: Windows, pause_mag: Magnitude? }

pub fn survey(events: [Event], plan: Plan, windowing: Windowing) -> (Survey, Background) {
  // Every row is counted or left out, exactly once.
  claim result.0.read == events.size
  claim every fate: Size, threshold: Magnitude {
    result.0.at_least(fate, threshold)
      == events.count(event => counts_in(event, plan, result.1.paused_days, fate, threshold))
  }

  // The rates get just the counted events that checking every pair shows not to be aftershocks.
  claim any marks: List<Bool> {
    are_marks_of(marks, events, plan, result.1.paused_days, windowing.windows)
      and every cell in 0..plan.cells(), threshold: Magnitude {
        result.1.independent.at_least(cell, threshold) == range_list(0, events.size).count(at => {
          marks[at] and counts_in(events[at], plan, result.1.paused_days, cell, threshold)
        })
      }
  }

  // A segment's paused days are those of the pauses that reach it.
  claim identical(result.1.pauses, pauses.find_all(events, windowing.windows, windowing.pause_mag))
  claim every segment in 0..plan.segments.names.size, number: Int {
    result.1.paused_days[segment].covers(number)
      == any pause in pauses.of_segment(result.1.pauses, plan.segments.boxes, segment) {
        pause.covers(number)
      }
  }

  all_pauses = pauses.find_all(events, windowing.windows, windowing.pause_mag)
  paused_days = parallel.filled_by(plan.segments.names.size, segment => {
    PausedDays.of(pauses.of_segment(all_pauses, plan.segments.boxes, segment))
  })

  causes = Causes.of(events, windowing.windows)
  fates = parallel.map(events, event => fate_after_pauses(event, plan, paused_days))
  is_independent = parallel.filled_by(events.size, at => {
    fates[at] < plan.cell_count() and not causes.has_aftershock(events[at])
  })

  prove are_marks_of(is_independent, events, plan, paused_days, windowing.windows)
  var all = Sorter.new(plan), independent = Sorter.new(plan)
  for at, event in events {
    invariant all.cells() == plan.cells() == independent.cells()
    invariant all.total() == at
    invariant every fate: Size, threshold: Magnitude {
      all.at_least(fate, threshold)
        == events[..at].count(each => counts_in(each, plan, paused_days, fate, threshold))
    }

    invariant every cell in 0..plan.cells(), threshold: Magnitude {
      independent.at_least(cell, threshold) == range_list(0, at).count(each => {
        is_independent[each] and counts_in(events[each], plan, paused_days, cell, threshold)
      })
    }

    prove fates[at] == fate_of(event, plan, paused_days)
    all.add_as(fates[at], event)
    if is_independent[at] { independent.add_as(fates[at], event) }
  }

  background = Background {
    independent: independent.take_survey(),
    pauses: all_pauses,
    paused_days,
  }

  (all.take_survey(), background)
}

fn fate_after_pauses(event: Event, plan: Plan, paused_days: [PausedDays]) -> Size {
  claim result == fate_of(event, plan, paused_days)

  fate = plan.fate(event)
  if fate >= plan.cell_count() { return fate }
  segment = plan.segments.find(event.latitude, event.longitude) else panic("it has a cell")
  if paused_days[segment].has(event.day) { plan.left_out(:paused) } else { fate }
}

// An event on one of its segment's paused days is left out, if no other reason applies.
spec fn fate_of(event: Event, plan: Plan, paused_days: [PausedDays]) -> Int {
  is_paused = plan.segments.find(event.latitude, event.longitude) is some(segment)
    and paused_days.get(segment) is some(paused)
    and paused.covers(event.day.day_number())
  has_cell = plan.fate_of(event) < plan.cells()
  if has_cell and is_paused { plan.omission_number(:paused) } else { plan.fate_of(event) }
}

spec fn counts_in(
  event: Event,
  plan: Plan,
  paused_days: [PausedDays],
  fate: Int,
  threshold: Magnitude,
) -> Bool {
  fate_of(event, plan, paused_days) == fate
    and (event.magnitude else 0) >= floor(plan.cells(), fate, threshold)
}

// Whether just the events that are counted, and aren't aftershocks, are marked.
spec fn are_marks_of(
  marks: [Bool],
  events: [Event],
  plan: Plan,
  paused_days: [PausedDays],
  windows: Windows,
) -> Bool {
  marks.size == events.size and every at, event in events {
    marks[at]
      == (fate_of(event, plan, paused_days) < plan.cells()
        and not is_aftershock(event, events, windows))
  }
}
