import random
import time
import ./completeness { Settings }
import ./depths { Bands }
import ./magnitudes { bin_count, lowest }
import ./periods { Changes, Span }
import ./results
import ./segments { Segments }
import ./tally { Tally }

test "no magnitude is lost or repeated as trays fill and surveys are merged" {
  size = each(0, tray_size, 3 * tray_size) + each(1, tray_size - 1, tray_size)
  taken_at = each(0, 1, tray_size)
  plan = Plan {
    segments: Segments.parse("name,south,north,west,east\nA,0,1,0,1\nB,1,2,0,1\n"),
    bands: Bands.parse("none") else panic("that's one band"),
    changes: Changes.parse("date\n"),
    from: none,
    through: none,
  }

  var rng = random.new(1), sorter = Sorter.new(plan), total = Survey.empty_for(plan)
  cells =
    List.filled_by(2, _ => List.filled_by(size, _ => Magnitude(lowest + rng.below(bin_count))))
  for at in 0..size {
    if at == taken_at { total.merge(sorter.take_survey()) }
    for cell in 0..2 { sorter.put(cell, cells[cell][at]) }
    sorter.put(plan.left_out(:incomplete(0)), 0)
  }

  total.merge(sorter.take_survey())
  day = time.date(Moment.epoch())
  all = results.all_series(total, plan, Span { first: day, last: day }, Settings {})
  for cell in 0..2 {
    expect all[cell].periods[0].tally.value == Tally.of(cells[cell])
  }

  expect total.read == 3 * size and total.incomplete == [size]
}
