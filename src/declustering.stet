// Surveys a catalog with --windows: paused days are left out, and aftershocks are counted apart.
import parallel
import ./aftershocks { Causes }
import ./catalog { Event }
import ./magnitudes { Magnitude }
import ./pauses { PausedDays }
import ./sorter { Sorter }
import ./survey { Background, Plan, Survey }
import ./windows { Windows }

pub data Rules { windows: Windows, pause_mag: Magnitude? }

data Outcome { fate: Size, is_independent: Bool }

pub fn survey(events: [Event], plan: Plan, rules: Rules) -> (Survey, Background) {
  all_pauses = pauses.find_all(events, rules.windows, rules.pause_mag)
  paused_days = parallel.filled_by(plan.segments.names.size, segment => {
    PausedDays.of(pauses.of_segment(all_pauses, plan.segments.boxes, segment))
  })

  causes = Causes.of(events, rules.windows)
  outcomes = parallel.map(events, event => {
    fate = fate_after_pauses(event, plan, paused_days)
    Outcome { fate, is_independent: fate < plan.cell_count() and not causes.has_aftershock(event) }
  })

  var all = Sorter.new(plan), independent = Sorter.new(plan)
  for at, event in events {
    all.see(event.day)
    all.put(outcomes[at].fate, event.magnitude else 0)
    if outcomes[at].is_independent { independent.put(outcomes[at].fate, event.magnitude else 0) }
  }

  background = Background {
    independent: independent.take_survey(),
    pauses: all_pauses,
    paused_days,
  }

  (all.take_survey(), background)
}

fn fate_after_pauses(event: Event, plan: Plan, paused_days: [PausedDays]) -> Size {
  fate = plan.fate(event)
  if fate >= plan.cell_count() { return fate }
  segment = plan.segments.find(event.latitude, event.longitude) else panic("it has a cell")
  if paused_days[segment].has(event.day) { plan.left_out(:paused) } else { fate }
}
