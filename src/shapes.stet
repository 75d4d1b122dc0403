// The shapes that one core has met, in a hash table.
import masks
import ./catalog { Columns }
import ./lines { Lines, RowCount, block_size, max_rows }
import ./shape { Digits, Shape, digit_count }

// Rows of any further shapes are read one at a time.
const max_shapes = 1024

const slot_bits = 12
const max_probes = 8

type Slot = Int where 0 <= it < 1 << slot_bits

// The digits and the shape's flags for each row of a batch.
pub data Readings {
  digits: [Digits; max_rows] = [[0; digit_count]; max_rows],
  flags: [i32; max_rows] = [0; max_rows],
}

// A slot has a position in `known`, or 0 if it's empty.
pub type Shapes { known: List<Shape>, slots: [u16; (1 << slot_bits) + max_probes] }

pub fn Shapes.new() -> Shapes {
  Shapes { known: [Shape.fitting_nothing()], slots: [0; (1 << slot_bits) + max_probes] }
}

pub simd fn Shapes.read(
  edit self,
  text: [u8],
  columns: Columns,
  rows: Lines,
  count: RowCount,
  edit readings: Readings,
) {
  var row: Size = 0
  while @read_known(text, columns, rows, edit row, count, edit readings) is some(slot) {
    readings.flags[row] =
      @read_new(text[rows.starts[row]..], columns, slot, edit readings.digits[row])
    row += 1
  }
}

// Stops at a row whose shape isn't in its first slot, and returns that slot.
simd fn Shapes.read_known(
  self,
  text: [u8],
  columns: Columns,
  rows: Lines,
  edit next_row: Size,
  count: RowCount,
  edit readings: Readings,
) -> Slot? {
  needed = columns.last_needed() + 1
  is_whole_row = needed == columns.count
  for row in next_row..count {
    start = rows.starts[row]
    bytes = lines.load_at(text, start)
    (commas, marks) = (lines.mask_of(bytes, ','), masks.bitmask_x64(k => bytes[k] < '0'))

    // What follows the needed cells mustn't affect the hash.
    var rest = commas
    if is_whole_row {
      rest = lines.mask_of(bytes, '\n')
    } else {
      for _ in 1..5 { rest = masks.clear_first_set_bit(rest) }
      for _ in 5..needed { rest = masks.clear_first_set_bit(rest) }
    }

    key = (marks +% commas +% commas) & (rest ^ (rest -% 1))
    slot = Slot((key *% 0x9e37_79b9_7f4a_7c15) >> (64 - slot_bits))
    found = @known[@slots[slot]]
    readings.flags[row] = found.flags
    if not found.read(bytes, edit readings.digits[row]) {
      next_row = row
      return slot
    }
  }

  none
}

// Tries the slots that follow, and learns the shape if it isn't there. Returns its flags.
inline fn Shapes.read_new(
  edit self,
  text: [u8],
  columns: Columns,
  first: Slot,
  edit digits: Digits,
) -> i32 {
  bytes = lines.load_at(text, 0)
  for slot in first..first + max_probes {
    if @slots[slot] == 0 {
      if @known.size == max_shapes { break }
      learned = Shape.of(text, columns) else break
      if not learned.read(bytes, edit digits) { break }
      @slots[slot] = u16(@known.size)
      @known.push(learned)
    }

    found = @known[@slots[slot]]
    if found.read(bytes, edit digits) { return found.flags }
  }

  shape.odd
}
