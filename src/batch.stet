// Decides the fates of a batch of rows with vector code. It calls a row odd wherever it can't be
// sure of giving the same answer as `Plan.fate`.
import masks
import ./catalog { Columns }
import ./depths
import ./grid { Column, Grid, GroupCount, lanes }
import ./lines { Lines, RowCount, Skew, max_rows }
import ./magnitudes { Magnitude }
import ./periods { Span }
import ./shape
import ./shapes { Readings, Shapes }
import ./survey { Plan }
import ./values { Values, day_code }

// A plan, in the units of `Values`.
pub type Rules {
  grid: Grid,
  depths: List<DepthStep>,
  changes: List<i32>,
  from: i32,
  through: i32,
  // The flags of a shape that make its rows odd.
  odd_flags: i32,
  // How far apart the cells of neighboring segments and bands are.
  segment_step: i32,
  band_step: i32,
  outside_dates: i32,
  outside_segments: i32,
  incomplete: i32,
}

// The first tenth of a km that's all below a boundary, and the one that the boundary cuts, or -1.
data DepthStep { from: i32, cut: i32 }

pub fn Rules.of(plan: Plan) -> Rules {
  is_sea_in_first_band = plan.bands.find(0.0) == 0
  Rules {
    grid: Grid.of(plan.segments),
    depths: plan.bands.boundaries.map(depth_step),
    changes: plan.changes.dates.map(day_code),
    from: plan.from.map(day_code) else 0,
    through: plan.through.map(day_code) else i32.max_value(),
    odd_flags: if is_sea_in_first_band { shape.odd } else { shape.odd | shape.above_sea_level },
    segment_step: i32(plan.cell(1, 0, 0)),
    band_step: i32(plan.cell(0, 1, 0)),
    outside_dates: i32(plan.left_out(:outside_dates)),
    outside_segments: i32(plan.left_out(:outside_segments)),
    incomplete: i32(plan.left_out(:incomplete)),
  }
}

fn depth_step(boundary: depths.Depth) -> DepthStep {
  var from = ((boundary * 10.0).floor().to_int() else panic("a depth is finite")) - 1
  while F64(from) / 10.0 < boundary { from += 1 }
  DepthStep { from: i32(from), cut: if F64(from) / 10.0 == boundary { -1 } else { i32(from - 1) } }
}

// The fate of a row that has to be read by itself.
const odd = -1

// A large allocation starts on a cache line, and each of these is a whole number of lines. With
// anything else among them, every vector would straddle two.
type Tables {
  rows: Lines = Lines.new(),
  readings: Readings = Readings.new(),
  values: Values = Values {},
  buckets: [u64; max_rows] = [0; max_rows],
  fates: Column = [0; max_rows],
  odd_rows: [u16; grid.max_groups] = [0; grid.max_groups],
}

pub type Batch {
  tables: Box<Tables> = Box.of(Tables {}),
  shapes: Shapes = Shapes.new(),
  pub readonly count: RowCount = 0,
  // The first and last days of the rows that aren't odd.
  pub readonly days: Span? = none,
}

pub fn Batch.new() -> Batch { Batch {} }

// Reads some of the rows from `start` to `end`, or perhaps none. An odd row may not be valid, or
// may not end where it seems to, and then those after it aren't to be trusted.
pub fn Batch.read(edit self, rules: Rules, columns: Columns, text: [u8], start: Skew, end: Size) {
  edit tables = @tables.value

  // With no other columns, a shape checks every byte of its row.
  has_other_columns = columns.count > 5
  count = if has_other_columns {
    tables.rows.follow_quotes(text, start, end)
  } else {
    tables.rows.split(text, start, end)
  }

  groups = count.ceil_div(lanes)

  @shapes.read(text, columns, tables.rows, count, edit tables.readings)
  tables.readings.flags[count..groups * lanes].fill(shape.odd)
  if has_other_columns { tables.check_commas(columns.count - 1, groups) }
  tables.values.decode(edit tables.readings, groups)
  rules.grid.locate(
    tables.values.latitudes,
    tables.values.longitudes,
    groups,
    edit tables.buckets,
    edit tables.fates,
  )
  (first, last) = tables.find_cells(rules, groups)
  (@count, @days) = (count, none)
  if first > last { return }

  @days = Span { first: values.date_of(first), last: values.date_of(last) }
  tables.apply_dates(rules, groups, first, last)
}

pub fn Batch.fates(self) -> [i32] { @tables.fates }

pub fn Batch.start_of(self, row: RowCount) -> Size { @tables.rows.start(row) }

pub fn Batch.magnitudes(self) -> [Magnitude] { @tables.values.magnitudes }

// The first odd row from this one on, or else the count of rows.
pub fn Batch.next_odd(self, from: RowCount) -> RowCount {
  var row: Size = from
  while row < @count {
    later = @tables.odd_rows[row / lanes] >> (row % lanes)
    if later != 0 { return min(row + later.trailing_zeros(), @count) }
    row = row.round_down(lanes) + lanes
  }

  @count
}

simd fn Tables.check_commas(edit self, expected: Int, groups: GroupCount) {
  wanted = u32(expected)
  for group in 0..groups {
    var flags = [i32(0); lanes]
    for k in 0..lanes {
      at = group * lanes + k
      flags[k] = @readings.flags[at] | if @rows.comma_count(at) == wanted { 0 } else { shape.odd }
    }

    for k in 0..lanes { @readings.flags[group * lanes + k] = flags[k] }
  }
}

// Turns each segment in `fates` into a fate, as if every day were in the first period. Returns the
// codes of the first and last days.
simd fn Tables.find_cells(edit self, rules: Rules, groups: GroupCount) -> (i32, i32) {
  var first = [i32.max_value(); lanes], last = [i32(0); lanes]
  for group in 0..groups {
    at = group * lanes
    var fates = [i32(0); lanes], flags = [i32(0); lanes]
    for k in 0..lanes { fates[k] = @fates[at + k] *% rules.segment_step }
    for k in 0..lanes { flags[k] = @readings.flags[at + k] }
    for step in rules.depths {
      for k in 0..lanes {
        fates[k] = if @values.depths[at + k] >= step.from {
          fates[k] +% rules.band_step
        } else {
          fates[k]
        }

        flags[k] = if @values.depths[at + k] == step.cut { shape.odd } else { flags[k] }
      }
    }

    for k in 0..lanes {
      fates[k] = if flags[k] & shape.incomplete != 0 { rules.incomplete } else { fates[k] }
      fates[k] = if @fates[at + k] == grid.outside { rules.outside_segments } else { fates[k] }
      is_odd = (@fates[at + k] == grid.unsure) | (flags[k] & rules.odd_flags != 0)
      fates[k] = if is_odd { odd } else { fates[k] }
      first[k] = if is_odd { first[k] } else { min(first[k], @values.days[at + k]) }
      last[k] = if is_odd { last[k] } else { max(last[k], @values.days[at + k]) }
    }

    for k in 0..lanes { @fates[at + k] = fates[k] }
    @odd_rows[group] = masks.bitmask_x16(k => fates[k] == odd)
  }

  var earliest = i32.max_value(), latest = i32(0)
  for k in 0..lanes {
    (earliest, latest) = (min(earliest, first[k]), max(latest, last[k]))
  }

  (earliest, latest)
}

// In a catalog that's in order of time, few batches have a change among their days.
simd fn Tables.apply_dates(edit self, rules: Rules, groups: GroupCount, first: i32, last: i32) {
  passed = rules.changes.partition_point(change => change <= first)
  reached = rules.changes.partition_point(change => change <= last)
  first_period = i32(passed)
  for group in 0..groups {
    at = group * lanes
    var fates = [i32(0); lanes], periods = [first_period; lanes]
    for change in rules.changes[passed..reached] {
      for k in 0..lanes {
        periods[k] = if @values.days[at + k] >= change { periods[k] +% 1 } else { periods[k] }
      }
    }

    for k in 0..lanes {
      (fate, day) = (@fates[at + k], @values.days[at + k])
      fates[k] = if fate < rules.outside_dates { fate +% periods[k] } else { fate }
      fates[k] = if (day < rules.from) | (day > rules.through) {
        rules.outside_dates
      } else {
        fates[k]
      }
    }

    for k in 0..lanes { @fates[at + k] = fates[k] }
  }
}
