// A shape is where a row has its digits, signs, points and commas. A catalog has few shapes, so
// each is parsed once. After that, one vector compare checks a row, and one shuffle lines up its
// digits.
import masks
import ./catalog { Columns }
import ./lines { block_size }
import ./row { Cell, Row }

// A row's digits, in eight fields of four. Those that a number lacks are 0, and its further
// decimals are dropped. These are the date, the hour, the latitude and longitude in degrees, the
// depth in km and the magnitude, with the decimals in lowercase:
//
//     YYYY MMDD HHDD dddd 0DDD dddd KKKk 0Mmm
pub const digit_count = 32

// A shape's flags.
pub const south = 1
pub const west = 2
pub const negative_magnitude = 4
pub const above_sea_level = 8  // The depth reads as 0.
pub const no_depth = 16
pub const no_magnitude = 32
pub const odd = 64  // The digits mean nothing, and the row has to be read by itself.

// With up to 15 digits in all, different numbers are different floats. So a number never equals a
// boundary that its first digits fall short of.
const max_decimals = 12

// A row fits if each of its first 64 bytes is from `base` to `base + range`. That covers the row as
// far as the comma or line ending after the last cell that's needed, and lets anything follow.
pub type Shape {
  base: [u8; block_size] = [0; block_size],
  range: [u8; block_size] = [255; block_size],
  // Which byte each digit comes from.
  sources: [u8; digit_count] = [0; digit_count],
  pub readonly flags: i32 = odd,
  // This keeps the vectors in a list of shapes from straddling cache lines.
  _padding: [u8; 28] = [0; 28],
}

pub fn Shape.fitting_nothing() -> Shape { Shape { base: [0; block_size], range: [0; block_size] } }

// Returns false if the row doesn't fit.
pub inline fn Shape.read(self, bytes: [u8; block_size], edit digits: [u8]) -> Bool {
  require digits.size == digit_count

  var values = [u8(0); block_size], picked = [u8(0); block_size]
  for k in 0..block_size { values[k] = bytes[k] -% @base[k] }
  misfits = masks.bitmask_x64(k => values[k] > @range[k])

  // Only a shuffle of the full width makes the compiler use AVX-512 here.
  for k in 0..block_size { picked[k] = values[@sources[k % digit_count] & 63] }
  for k in 0..digit_count { digits[k] = picked[k] }
  misfits == 0
}

// The shape of the row that `text` starts with, if its cells are in order.
pub fn Shape.of(text: [u8], columns: Columns) -> Shape? {
  found = try Row.at(text, 0, columns)
  cells = [found.time, found.latitude, found.longitude, found.depth, found.magnitude]
  size = cells.map(cell => cell.next).max() else panic("there are five")

  var shape = Shape {}
  for at, byte in text[..min(size, block_size)] {
    (shape.base[at], shape.range[at]) = if cells.any(cell => cell.start <= at < cell.end) {
      if byte.is_digit() { ('0', 9) } else { (byte, 0) }
    } else {
      // Commas, quotes and line endings all come before the dash.
      if byte >= '-' { ('-', 255 - '-') } else { (byte, 0) }
    }
  }

  if size <= block_size and not text[..size - 1].has('\n') {
    // The last byte has to match exactly, so it reads as 0.
    shape.sources.fill(u8(size - 1))
    shape.flags = shape.find_digits(text, found) else odd
  }

  shape
}

// Returns the flags, or none if a cell has an unusual form.
fn Shape.find_digits(edit self, text: [u8], found: Row) -> i32? {
  if not @find_time(text, found.time) { return none }
  latitude = try Number.in_cell(text, found.latitude)
  longitude = try Number.in_cell(text, found.longitude)
  if latitude.whole > 2 or longitude.whole > 3 { return none }
  if max(latitude.decimals, longitude.decimals) > max_decimals { return none }
  @place(latitude, 12, 4)
  @place(longitude, 20, 4)
  var flags: i32 =
    (if latitude.is_negative { south } else { 0 }) | (if longitude.is_negative { west } else { 0 })

  if found.depth.trimmed(text).is_empty() {
    flags |= no_depth
  } else {
    depth = try Number.in_cell(text, found.depth)
    if depth.whole > (if depth.is_negative { 1 } else { 3 }) { return none }
    if depth.decimals > max_decimals { return none }
    if depth.is_negative { flags |= above_sea_level } else { @place(depth, 27, 1) }
  }

  if found.magnitude.trimmed(text).is_empty() { return flags | no_magnitude }
  magnitude = try Number.in_cell(text, found.magnitude)
  if magnitude.whole > 1 { return none }

  // Below zero, dropping decimals could change which way a magnitude rounds.
  if magnitude.decimals > (if magnitude.is_negative { 2 } else { max_decimals }) { return none }
  @place(magnitude, 30, 2)
  if magnitude.is_negative { flags | negative_magnitude } else { flags }
}

// Takes a date, or a time in UTC.
fn Shape.find_time(edit self, text: [u8], cell: Cell) -> Bool {
  (start, stamp) = (cell.trimmed_start(text), cell.trimmed(text))
  if not has_form(stamp, "0000-00-00") { return false }
  for digit, offset in [0, 1, 2, 3, 5, 6, 8, 9] { @sources[digit] = u8(start + offset) }
  if stamp.size == 10 { return true }
  if not "Tt ".has(stamp[10]) or not has_form(stamp[11..], "00:00:00") { return false }

  zone_start = if has_form(stamp[19..], ".0") { stamp.skip(20, digit_set) } else { 19 }
  if not ["", "Z", "z", "+00:00"].any(zone => stamp[zone_start..] == zone.bytes) { return false }
  @range[start + zone_start..start + stamp.size].fill(0)

  // The first digit of the minutes and of the seconds. So a leap second doesn't fit.
  (@range[start + 14], @range[start + 17]) = (5, 5)
  (@sources[8], @sources[9]) = (u8(start + 11), u8(start + 12))
  true
}

// Puts a number's decimal point before the digit at `point`.
fn Shape.place(edit self, number: Number, point: Size, most_decimals: Size) {
  for back in 1..=number.whole { @sources[point - back] = u8(number.point - back) }
  for ahead in 0..min(number.decimals, most_decimals) {
    @sources[point + ahead] = u8(number.point + 1 + ahead)
  }
}

const digit_set = ascii_set("0123456789")

// Whether the text starts like `form`, where a 0 stands for any digit.
fn has_form(text: [u8], form: Str) -> Bool {
  if text.size < form.size { return false }
  for at, wanted in form.bytes {
    if not (if wanted == '0' { text[at].is_digit() } else { text[at] == wanted }) { return false }
  }

  true
}

// A number such as -33.25, with its counts of digits. `point` is where the whole ones end.
data Number { is_negative: Bool, point: Size, whole: Size, decimals: Size }

fn Number.in_cell(text: [u8], cell: Cell) -> Number? {
  written = cell.trimmed(text)
  is_negative = written.starts_with("-")
  (whole, decimals) = written[Int(is_negative)..].cut('.')
  if not is_digits(whole) or (decimals is some(given) and not is_digits(given)) { return none }
  Number {
    is_negative,
    point: cell.trimmed_start(text) + Int(is_negative) + whole.size,
    whole: whole.size,
    decimals: decimals?.size else 0,
  }
}

fn is_digits(text: [u8]) -> Bool { not text.is_empty() and text.all(byte => byte.is_digit()) }
