// The shapes that one core has met, in a hash table.
import masks
import ./catalog { Columns }
import ./lines { Lines, RowCount, block_size, max_rows }
import ./shape { Shape, digit_count }

// Rows of any further shapes are read one at a time.
const max_shapes = 1024

const slot_bits = 12
const max_probes = 8

type Slot = u16 where it < 1 << slot_bits

// The digits and the shape's flags for each row of a batch.
pub type Readings {
  pub digits: [u8; max_rows * digit_count] = [0; max_rows * digit_count],
  pub flags: [i32; max_rows] = [0; max_rows],
  commas: [u64; max_rows] = [0; max_rows],
  marks: [u64; max_rows] = [0; max_rows],
  slots: [Slot; max_rows] = [0; max_rows],
}

pub fn Readings.new() -> Readings { Readings {} }

// A slot has a position in `known`, or 0 if it's empty.
pub type Shapes { known: List<Shape>, slots: [u16; (1 << slot_bits) + max_probes] }

pub fn Shapes.new() -> Shapes {
  var known = List<Shape>()
  known.reserve(max_shapes)
  known.push(Shape.fitting_nothing())
  Shapes { known, slots: [0; (1 << slot_bits) + max_probes] }
}

pub fn Shapes.read(
  edit self,
  text: [u8],
  columns: Columns,
  rows: Lines,
  count: RowCount,
  edit readings: Readings,
) {
  readings.find_marks(text, rows, count)
  readings.find_slots(columns, rows, count)
  var row = @read_known(text, rows, 0, count, edit readings)
  while row < count {
    readings.flags[row] = @read_new(
      text[rows.start(row)..],
      columns,
      readings.slots[row],
      edit readings.digits[row * digit_count..][..digit_count],
    )
    row = @read_known(text, rows, row + 1, count, edit readings)
  }
}

const lanes = 8

// Stores are quicker when those to one cache line come together.
simd fn Readings.find_marks(edit self, text: [u8], rows: Lines, count: RowCount) {
  for group in 0..count.ceil_div(lanes) {
    first = group * lanes
    var heads = [[u8(0); block_size]; lanes]
    for at in 0..lanes { heads[at] = lines.load_at(text, rows.start(first + at)) }
    for at in 0..lanes { @commas[first + at] = lines.mask_of(heads[at], ',') }
    for at in 0..lanes {
      @marks[first + at] = masks.bitmask_x64(k => heads[at][k] < '0')
    }
  }
}

// What follows the needed cells mustn't affect a row's hash.
simd fn Readings.find_slots(edit self, columns: Columns, rows: Lines, count: RowCount) {
  commas_needed = columns.last_needed()
  is_whole_row = commas_needed + 1 == columns.count
  for group in 0..count.ceil_div(lanes) {
    first = group * lanes
    var ends = [u64(0); lanes], slots = [Slot(0); lanes]
    if is_whole_row {
      for k in 0..lanes { ends[k] = u64(1) << Int(min(rows.size_of(first + k), 63)) }
    } else {
      for k in 0..lanes { ends[k] = @commas[first + k] }
      for _ in 0..commas_needed {
        for k in 0..lanes { ends[k] &= ends[k] -% 1 }
      }
    }

    for k in 0..lanes {
      key = (@marks[first + k] +% (@commas[first + k] <<% 1)) & ~ends[k] & (ends[k] -% 1)
      slots[k] = Slot((key *% 0x9e37_79b9_7f4a_7c15) >> (64 - slot_bits))
    }

    for k in 0..lanes { @slots[first + k] = slots[k] }
  }
}

// Returns the first row whose shape isn't in its first slot, or else the count.
simd fn Shapes.read_known(
  self,
  text: [u8],
  rows: Lines,
  from: RowCount,
  count: RowCount,
  edit readings: Readings,
) -> RowCount {
  for row in from..count {
    found = @known[@slots[readings.slots[row]]]
    readings.flags[row] = found.flags
    if not found.read(
      lines.load_at(text, rows.start(row)),
      edit readings.digits[row * digit_count..][..digit_count],
    ) {
      return row
    }
  }

  count
}

// Tries the slots that follow, and learns the shape if it isn't there. Returns its flags.
simd fn Shapes.read_new(
  edit self,
  text: [u8],
  columns: Columns,
  first: Slot,
  edit digits: [u8],
) -> i32 {
  bytes = lines.load_at(text, 0)
  for slot in Int(first)..Int(first) + max_probes {
    if @slots[slot] == 0 {
      if @known.size == max_shapes { break }
      learned = Shape.of(text, columns) else break
      if not learned.read(bytes, edit digits) { break }
      @slots[slot] = u16(@known.size)
      @known.push(learned)
    }

    found = @known[@slots[slot]]
    if found.read(bytes, edit digits) { return found.flags }
  }

  shape.odd
}
