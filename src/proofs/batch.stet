// What each vector step does to one row, and why the steps add up to `Plan.fate`.
part of batch

// The first cell of a depth's band, in the first segment.
spec fn first_cell(steps: [DepthStep], tenths: i32) -> Int {
  step = steps.last() else return 0
  if tenths >= step.from { step.cell } else { first_cell(steps[..steps.size - 1], tenths) }
}

spec fn is_cut(steps: [DepthStep], tenths: i32) -> Bool {
  any step in steps { step.cut == tenths }
}

spec fn Rules.is_unsure(self, segment: Answer, flags: i32, tenths: i32) -> Bool {
  segment == grid.unsure or flags & @odd_flags != 0 or is_cut(@depths, tenths)
}

spec fn Rules.undated(self, segment: Answer, flags: i32, tenths: i32) -> Int {
  if segment == grid.outside { return @outside_segments }
  if flags & @incomplete_flags != 0 { return @incomplete }
  segment * @cells_per_segment + first_cell(@depths, tenths)
}

spec fn Tables.has_cell(self, rules: Rules, row: Int) -> Bool {
  require 0 <= row < max_rows

  (segment, flags, tenths) = (@segments[row], @readings.flags[row], @values.depths[row])
  if rules.is_unsure(segment, flags, tenths) { return @is_odd(row) }
  not @is_odd(row) and @fates[row] == rules.undated(segment, flags, tenths)
}

spec fn Rules.period_at(self, day: i32) -> Int {
  claim 0 <= result <= @changes.size
  claim every at, change in @changes { (change <= day) == (at < result) }

  @changes.find_where(change => day < change) else @changes.size
}

spec fn Rules.dated(self, fate: Int, day: i32) -> Int {
  if day < @from or day > @through { return @outside_dates }
  if fate != @outside_segments { fate + @period_at(day) } else { fate }
}

proof fn fate_is_the_plans(
  rules: Rules,
  decoded: Values,
  row: Int,
  flags: i32,
  segment: Answer,
  event: Event,
) {
  require 0 <= row < max_rows and decoded.stand_for(row, flags, event)
  require segment == rules.grid.answer_at(decoded.latitudes[row], decoded.longitudes[row])
  require not rules.is_unsure(segment, flags, decoded.depths[row])
  claim rules.dated(rules.undated(segment, flags, decoded.depths[row]), decoded.days[row])
    == rules.plan.fate_of(event)

  spec plan = rules.plan
  spec tenths = decoded.depths[row]
  prove rules.period_at(decoded.days[row]) == plan.changes.find_period(event.day)
  prove grid.may_stand_for(segment, plan.segments.find(event.latitude, event.longitude))
  if event.depth is some(depth) and event.magnitude is not none {
    spec band = plan.bands.find(depth)
    prove every above, step in rules.depths { (tenths >= step.from) == (above < band) } by {
      prove step.marks(plan.bands.boundaries[above]) and step.cut != tenths
      if flags & shape.above_sea_level != 0 {
        prove plan.bands.find(0.0) == 0 and is_in_tenth(0.0, tenths)
      }
    }

    prove every count in 0..=rules.depths.size {
      first_cell(rules.depths[..count], tenths) == plan.cell_number(0, min(band, count), 0)
    }

    if segment != grid.outside {
      plans.cells_are_distinct(plan, Size(segment), band, 0)
      prove first_cell(rules.depths, tenths) == plan.cell_number(0, band, 0)
    }
  } else if plan.bands.count() == 1 and segment != grid.outside {
    plans.cells_are_distinct(plan, Size(segment), 0, 0)
    prove first_cell(rules.depths, tenths) == 0
  }
}
