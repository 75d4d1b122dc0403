// Decides the fates of a batch of rows with vector code. It calls a row odd wherever it can't be
// sure of giving the same answer as `Plan.fate`.
part proofs/batch

import masks
import time { Date }
import ./axis { Answer }
import ./catalog { Columns, Event }
import ./depths
import ./grid { Column, Grid, GroupCount, lanes }
import ./lines { Lines, RowCount, Skew, max_rows }
import ./magnitudes { Magnitude }
import ./periods { Span }
import ./plans { Plan }
import ./shape
import ./shapes { Readings, Shapes }
import ./values { Values, code_of, day_code, is_in_tenth }

// With these ranges, a fate fits in a vector's lane.
type CellInSegment = i32 where 0 <= it < 1 << 15
type Fate = i32 where 0 <= it < 1 << 30

// A plan, in the units of `Values`.
pub type Rules {
  pub readonly plan: ProofOnly<Plan>,
  grid: Grid,
  depths: List<DepthStep>,
  changes: List<i32>,
  from: i32,
  through: i32,
  // The flags of a shape that make its rows odd.
  odd_flags: i32,
  // Those that leave its rows out.
  incomplete_flags: i32,
  cells_per_segment: CellInSegment,
  outside_dates: Fate,
  outside_segments: Fate,
  incomplete: Fate,  // In the first period.
}
  claim @grid.agrees_with(@plan.segments)
  claim @depths.size == @plan.bands.boundaries.size and every above, step in @depths {
    step.marks(@plan.bands.boundaries[above]) and step.cell == @plan.cell_number(0, above + 1, 0)
  }

  claim @changes.size == @plan.changes.dates.size
    and every at, change in @changes { change == code_of(@plan.changes.dates[at]) }
  claim if @plan.from is some(first) { @from == code_of(first) } else { @from == 0 }
  claim if @plan.through is some(last) {
    @through == code_of(last)
  } else {
    @through == i32.max_value()
  }
  claim @odd_flags == shape.odd | shape.above_sea_level
    or (@odd_flags == shape.odd and @plan.bands.find(0.0) == 0)
  claim @incomplete_flags
    == if @plan.bands.count() == 1 {
      shape.no_magnitude
    } else {
      shape.no_magnitude | shape.no_depth
    }
  claim @cells_per_segment == @plan.cell_number(1, 0, 0)
  claim @outside_dates == @plan.omission_number(:outside_dates)
  claim @outside_segments == @plan.omission_number(:outside_segments)
  claim @incomplete == @plan.omission_number(:incomplete(0))

// `from` is the first tenth of a km that's all below a boundary, `cut` is the one that the boundary
// passes through, or else -1, and `cell` is the first of the band below.
data DepthStep { from: i32, cut: i32, cell: CellInSegment }

// Whether a depth's tenths, unless they're the cut, tell which side of this boundary it's on.
spec fn DepthStep.marks(self, boundary: F64) -> Bool {
  every tenths: i32, depth: F64 {
    if is_in_tenth(depth, tenths) and tenths != @cut { (tenths >= @from) == (depth >= boundary) }
  }
}

// It's none if the plan has so many cells that rows have to be read one at a time.
pub fn Rules.of(plan: Plan) -> Rules? {
  claim if result is some(rules) { identical(rules.plan, plan) }

  cells_per_segment = try CellInSegment.of(plan.cell(1, 0, 0))
  var steps = List<DepthStep>()
  for above, boundary in plan.bands.boundaries {
    steps.push(depth_step(boundary, CellInSegment(plan.cell(0, above + 1, 0))))
  }

  is_sea_in_first_band = plan.bands.find(0.0) == 0
  needs_depth = plan.bands.band_of(none) is none
  Rules {
    plan: proof_only(plan),
    grid: Grid.of(plan.segments),
    depths: steps,
    changes: plan.changes.dates.map(day_code),
    from: plan.from.map(day_code) else 0,
    through: plan.through.map(day_code) else i32.max_value(),
    odd_flags: if is_sea_in_first_band { shape.odd } else { shape.odd | shape.above_sea_level },
    incomplete_flags: shape.no_magnitude | if needs_depth { shape.no_depth } else { 0 },
    cells_per_segment,
    outside_dates: try Fate.of(plan.left_out(:outside_dates)),
    outside_segments: try Fate.of(plan.left_out(:outside_segments)),
    incomplete: try Fate.of(plan.left_out(:incomplete(0))),
  }
}

fn depth_step(boundary: depths.Depth, cell: CellInSegment) -> DepthStep {
  claim result.marks(boundary) and result.cell == cell

  var from = ((boundary * 10.0).floor().to_int() else panic("a depth is finite")) - 1
  while F64(from) / 10.0 < boundary {
    invariant -200 <= from <= 20_000 and F64(from - 1) / 10.0 < boundary

    from += 1
  }

  cut = if F64(from) / 10.0 == boundary { -1 } else { from - 1 }
  DepthStep { from: i32(from), cut: i32(cut), cell }
}

// The fate of a row that has to be read by itself.
const odd = -1

// A large allocation starts on a cache line, and each of these is a whole number of lines. With
// anything else among them, every vector would straddle two.
type Tables {
  rows: Lines = Lines.new(),
  readings: Readings = Readings.new(),
  values: Values = Values {},
  scratch: grid.Scratch = grid.Scratch.new(),
  segments: [Answer; max_rows] = [0; max_rows],
  fates: Column = [0; max_rows],
  odd_rows: [u16; grid.max_groups] = [0; grid.max_groups],
}

pub type Batch {
  tables: Box<Tables> = Box.of(Tables {}),
  shapes: Shapes = Shapes.new(),
  pub readonly count: RowCount = 0,
  // The first and last days of the rows that aren't odd.
  pub readonly days: Span? = none,
}

pub fn Batch.new() -> Batch { Batch {} }

// Reads some of the rows from `start` to `end`, or perhaps none. An odd row may not be valid, or
// may not end where it seems to, and then those after it aren't to be trusted.
pub fn Batch.read(edit self, rules: Rules, columns: Columns, text: [u8], start: Skew, end: Size) {
  claim every row in 0..@count, event: Event {
    if not @is_odd(row) and @spells(row, event) {
      @fates()[row] == rules.plan.fate_of(event)
        and (event.magnitude is none or event.magnitude == @magnitudes()[row])
        and @days is some(days)
        and days.has(event.day)
    }
  }

  // What an earlier batch left in the tables can't stretch the days.
  claim if @days is some(days) { @has_day(days.first) and @has_day(days.last) }

  edit tables = @tables.value

  // With no other columns, a shape checks every byte of its row.
  has_other_columns = columns.count > 5
  count = if has_other_columns {
    tables.rows.follow_quotes(text, start, end)
  } else {
    tables.rows.split(text, start, end)
  }

  groups = count.ceil_div(lanes)
  @shapes.read(text, columns, tables.rows, count, edit tables.readings)
  tables.readings.flags[count..groups * lanes].fill(shape.odd)
  if has_other_columns { tables.check_commas(columns.count - 1, groups) }
  tables.values.decode(edit tables.readings, groups)
  (@count, @days) = (count, tables.place(rules, groups))
}

pub spec fn Batch.is_odd(self, row: Int) -> Bool { 0 <= row < max_rows and @tables.is_odd(row) }

// That a row's digits spell the event in its text is only tested.
pub spec fn Batch.spells(self, row: Int, event: Event) -> Bool {
  0 <= row < max_rows
    and values.spell(@tables.readings.digits, row, @tables.readings.flags[row], event)
}

spec fn Batch.has_day(self, day: Date) -> Bool {
  any row in 0..@count {
    not @is_odd(row) and @tables.values.days[row] == code_of(day)
  }
}

// Sets the fates from the values. Returns the first and last days of the rows that aren't odd.
inline fn Tables.place(edit self, rules: Rules, groups: GroupCount) -> Span? {
  claim every row in 0..groups * lanes, event: Event {
    if not @is_odd(row) and @values.stand_for(row, @readings.flags[row], event) {
      @fates[row] == rules.plan.fate_of(event) and result is some(days) and days.has(event.day)
    }
  }

  claim if result is some(days) {
    @has_day(groups, code_of(days.first)) and @has_day(groups, code_of(days.last))
  }

  claim every row in 0..groups * lanes { @is_odd(row) or @readings.flags[row] & shape.odd == 0 }

  rules.grid.locate(@values.latitudes, @values.longitudes, groups, edit @scratch, edit @segments)
  (first, last) = @find_cells(rules, groups)
  if first > last { return none }

  @apply_dates(rules, groups, first, last)
  prove every row in 0..groups * lanes, event: Event {
    if not @is_odd(row) and @values.stand_for(row, @readings.flags[row], event) {
      @fates[row] == rules.plan.fate_of(event)
    }
  } by {
    fate_is_the_plans(rules, @values, row, @readings.flags[row], @segments[row], event)
  }

  Span { first: values.date_of(first), last: values.date_of(last) }
}

spec fn Tables.has_day(self, groups: GroupCount, code: Int) -> Bool {
  any row in 0..groups * lanes { not @is_odd(row) and @values.days[row] == code }
}

spec fn Tables.is_odd(self, row: Int) -> Bool {
  require 0 <= row < max_rows

  has_bit(@odd_rows[row / lanes], row % lanes)
}

pub fn Batch.fates(self) -> [i32] { @tables.fates }

pub fn Batch.start_of(self, row: RowCount) -> Size { @tables.rows.start(row) }

pub fn Batch.magnitudes(self) -> [Magnitude] { @tables.values.magnitudes }

// The day of each row that isn't odd, if it's after the first of these and before the second.
pub fn Batch.days_between(self, earlier: Date, later: Date) -> List<Date> {
  (low, high) = (day_code(earlier), day_code(later))
  var found = List<Date>()
  for row, code in @tables.values.days[..@count] {
    if low < code < high and @next_odd(row) != row { found.push(values.date_of(code)) }
  }

  found
}

// The first odd row from this one on, or else the count of rows.
pub fn Batch.next_odd(self, from: RowCount) -> RowCount {
  claim min(from, @count) <= result <= @count and (result == @count or @is_odd(result))
  claim every passed in from..result { not @is_odd(passed) }

  var row: Size = from
  while row < @count {
    later = @tables.odd_rows[row / lanes] >> (row % lanes)
    if later != 0 { return min(row + later.trailing_zeros(), @count) }
    row = row.round_down(lanes) + lanes
  }

  @count
}

simd fn Tables.check_commas(edit self, expected: Int, groups: GroupCount) {
  claim every row in 0..max_rows {
    @readings.flags[row] == (old @readings.flags)[row]
      or @readings.flags[row] == (old @readings.flags)[row] | shape.odd
  }

  wanted = u32(expected)
  for group in 0..groups {
    var flags = [i32(0); lanes]
    for k in 0..lanes {
      at = group * lanes + k
      flags[k] = @readings.flags[at] | if @rows.comma_count(at) == wanted { 0 } else { shape.odd }
    }

    for k in 0..lanes { @readings.flags[group * lanes + k] = flags[k] }
  }
}

// Sets the fates as if every day were in the first period. Returns the codes of the first and last
// days.
simd fn Tables.find_cells(edit self, rules: Rules, groups: GroupCount) -> (i32, i32) {
  claim result.0 == i32.max_value() or @has_day(groups, result.0)
  claim result.1 == 0 or @has_day(groups, result.1)
  claim every row in 0..groups * lanes {
    @has_cell(rules, row) and (@is_odd(row) or result.0 <= @values.days[row] <= result.1)
  }

  var first = [i32.max_value(); lanes], last = [i32(0); lanes]
  for group in 0..groups {
    invariant every row in 0..group * lanes {
      @has_cell(rules, row)
        and (@is_odd(row) or first[row % lanes] <= @values.days[row] <= last[row % lanes])
    }

    invariant every k in 0..lanes {
      (first[k] == i32.max_value() or @has_day(group, first[k]))
        and (last[k] == 0 or @has_day(group, last[k]))
    }

    at = group * lanes
    var bands = [CellInSegment(0); lanes], fates = [i32(0); lanes], flags = [i32(0); lanes]
    for k in 0..lanes { flags[k] = @readings.flags[at + k] }
    for done, step in rules.depths {
      invariant every k in 0..lanes {
        bands[k] == first_cell(rules.depths[..done], @values.depths[at + k])
          and flags[k]
            == if is_cut(rules.depths[..done], @values.depths[at + k]) {
              shape.odd
            } else {
              @readings.flags[at + k]
            }
      }

      for k in 0..lanes {
        bands[k] = if @values.depths[at + k] >= step.from { step.cell } else { bands[k] }
        flags[k] = if @values.depths[at + k] == step.cut { shape.odd } else { flags[k] }
      }
    }

    for k in 0..lanes {
      segment = @segments[at + k]
      fates[k] = segment * rules.cells_per_segment + bands[k]
      fates[k] = if flags[k] & rules.incomplete_flags != 0 { rules.incomplete } else { fates[k] }
      fates[k] = if segment == grid.outside { rules.outside_segments } else { fates[k] }
      is_odd = (segment == grid.unsure) | (flags[k] & rules.odd_flags != 0)
      fates[k] = if is_odd { odd } else { fates[k] }
      first[k] = if is_odd { first[k] } else { min(first[k], @values.days[at + k]) }
      last[k] = if is_odd { last[k] } else { max(last[k], @values.days[at + k]) }
    }

    for k in 0..lanes { @fates[at + k] = fates[k] }
    @odd_rows[group] = masks.bitmask_x16(k => fates[k] == odd)
    prove every k in 0..lanes { bands[k] == first_cell(rules.depths, @values.depths[at + k]) }
    prove every k in 0..lanes {
      (fates[k] == odd)
        == rules.is_unsure(@segments[at + k], @readings.flags[at + k], @values.depths[at + k])
    }

    prove every k in 0..lanes { @is_odd(at + k) == (fates[k] == odd) }
    prove every k in 0..lanes { @has_cell(rules, at + k) }
  }

  var earliest = i32.max_value(), latest = i32(0)
  for k in 0..lanes {
    invariant every lane in 0..k { earliest <= first[lane] and last[lane] <= latest }
    invariant earliest == i32.max_value() or @has_day(groups, earliest)
    invariant latest == 0 or @has_day(groups, latest)

    (earliest, latest) = (min(earliest, first[k]), max(latest, last[k]))
  }

  (earliest, latest)
}

// In a catalog that's in order of time, few batches have a change among their days.
simd fn Tables.apply_dates(edit self, rules: Rules, groups: GroupCount, first: i32, last: i32) {
  claim every row in 0..groups * lanes {
    if first <= @values.days[row] <= last {
      @fates[row] == rules.dated((old @fates)[row], @values.days[row])
    }
  }

  first_period = CellInSegment(rules.changes.partition_point(change => change <= first))
  last_period = CellInSegment(rules.changes.partition_point(change => change <= last))
  for group in 0..groups {
    invariant every row in 0..group * lanes {
      if first <= @values.days[row] <= last {
        @fates[row] == rules.dated((old @fates)[row], @values.days[row])
      }
    }

    invariant every row in group * lanes..max_rows { @fates[row] == (old @fates)[row] }

    at = group * lanes
    var fates = [i32(0); lanes], periods = [first_period; lanes]
    for before in Int(first_period)..Int(last_period) {
      invariant every k in 0..lanes {
        if first <= @values.days[at + k] {
          periods[k] == min(rules.period_at(@values.days[at + k]), before)
        }
      }

      (change, period) = (rules.changes[before], CellInSegment(before + 1))
      for k in 0..lanes {
        periods[k] = if @values.days[at + k] >= change { period } else { periods[k] }
      }
    }

    for k in 0..lanes {
      (fate, day) = (@fates[at + k], @values.days[at + k])
      fates[k] = if fate != rules.outside_segments { fate + periods[k] } else { fate }
      fates[k] = if (day < rules.from) | (day > rules.through) {
        rules.outside_dates
      } else {
        fates[k]
      }
    }

    for k in 0..lanes { @fates[at + k] = fates[k] }
  }
}
