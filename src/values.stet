// Turns a batch's digits into whole numbers, a vector of rows at a time.
import time { Date }
import ./catalog { Event }
import ./grid { Column, GroupCount, lanes }
import ./lines { max_rows }
import ./magnitudes { Magnitude, highest, lowest }
import ./shape
import ./shapes { Readings }
import ./units { is_in_unit, units_per_degree }

// A date's century, year, month and day, in seven bits each. Codes are in the order of their dates.
pub fn day_code(date: Date) -> i32 {
  claim result == code_of(date)

  i32(((date.year / 100) << 21) | ((date.year % 100) << 14) | (date.month << 7) | date.day)
}

pub spec fn code_of(date: Date) -> Int {
  claim 0 <= result < 1 << 28

  ((date.year / 100 * 128 + date.year % 100) * 128 + date.month) * 128 + date.day
}

pub proof fn codes_are_in_order(one: Date, other: Date) {
  about code_of(one), code_of(other)
  claim (code_of(one) < code_of(other)) == (one < other)
}

pub fn date_of(code: Int) -> Date {
  require (code >> 14) & 127 < 100
  claim code_of(result) == code

  year = (code >> 21) * 100 + ((code >> 14) & 127)
  Date.of(year, (code >> 7) & 127, code & 127) else panic("the code is a date's")
}

pub spec fn is_in_tenth(depth: F64, tenths: i32) -> Bool {
  0 <= tenths < 10_000 and F64(tenths) / 10.0 <= depth < F64(tenths + 1) / 10.0
}

// The values of an odd row mean nothing.
pub data Values {
  days: Column = [0; max_rows],        // As `day_code` gives them.
  latitudes: Column = [0; max_rows],   // In the grid's units.
  longitudes: Column = [0; max_rows],  // Likewise.
  depths: Column = [0; max_rows],      // In tenths of a km, rounded down.
  magnitudes: [Magnitude; max_rows] = [0; max_rows],
}

// Whether a row's values are what its digits and signs spell, and are all in range.
pub spec fn Values.are_right(self, row: Int, digits: Digits, flags: i32) -> Bool {
  require 0 <= row < max_rows

  hundredths = signed(field_at(digits, row, 7), flags & shape.negative_magnitude)
  latitude = pair_at(digits, row, 5) * 10_000 + field_at(digits, row, 3)
  longitude = field_at(digits, row, 4) * 10_000 + field_at(digits, row, 5)
  Date.of(field_at(digits, row, 0), pair_at(digits, row, 2), pair_at(digits, row, 3)) is some(date)
    and @days[row] == code_of(date)
    and pair_at(digits, row, 4) < 24
    and latitude < 90 * units_per_degree
    and longitude < 180 * units_per_degree
    and @latitudes[row] == signed(latitude, flags & shape.south)
    and @longitudes[row] == signed(longitude, flags & shape.west)
    and @depths[row] == field_at(digits, row, 6)
    // It's the nearest tenth, and a half goes up.
    and -5 <= hundredths - 10 * @magnitudes[row] < 5
}

// Whether a row's values are this event's, less the decimals that were dropped.
pub spec fn Values.stand_for(self, row: Int, flags: i32, event: Event) -> Bool {
  require 0 <= row < max_rows

  @days[row] == code_of(event.day)
    and is_in_unit(event.latitude, @latitudes[row])
    and is_in_unit(event.longitude, @longitudes[row])
    and has_blanks_of(event, flags)
    and (if event.depth is some(depth) { is_depth(depth, @depths[row], flags) })
    and if event.magnitude is some(magnitude) { magnitude == @magnitudes[row] }
}

// Whether a row's digits and flags are this event's, less the decimals that were dropped.
pub spec fn spell(digits: Digits, row: Int, flags: i32, event: Event) -> Bool {
  require 0 <= row < max_rows

  hundredths = signed(field_at(digits, row, 7), flags & shape.negative_magnitude)
  latitude = pair_at(digits, row, 5) * 10_000 + field_at(digits, row, 3)
  longitude = field_at(digits, row, 4) * 10_000 + field_at(digits, row, 5)
  are_decimal(digits, row)
    and Date.of(field_at(digits, row, 0), pair_at(digits, row, 2), pair_at(digits, row, 3))
      == event.day
    and is_in_unit(event.latitude, i32(signed(latitude, flags & shape.south)))
    and is_in_unit(event.longitude, i32(signed(longitude, flags & shape.west)))
    and has_blanks_of(event, flags)
    and (if event.depth is some(depth) { is_depth(depth, i32(field_at(digits, row, 6)), flags) })
    and if event.magnitude is some(magnitude) { -5 <= hundredths - 10 * magnitude < 5 }
}

spec fn has_blanks_of(event: Event, flags: i32) -> Bool {
  (flags & shape.no_depth != 0) == (event.depth is none)
    and (flags & shape.no_magnitude != 0) == (event.magnitude is none)
}

spec fn is_depth(depth: F64, tenths: i32, flags: i32) -> Bool {
  if flags & shape.above_sea_level != 0 {
    depth <= 0.0 and tenths == 0
  } else {
    is_in_tenth(depth, tenths)
  }
}

type Digits = [u8; max_rows * shape.digit_count]

spec fn pair_at(digits: Digits, row: Int, at: Int) -> Int {
  require 0 <= row < max_rows and 0 <= at < 2 * fields

  10 * digits[row * shape.digit_count + 2 * at] + digits[row * shape.digit_count + 2 * at + 1]
}

spec fn field_at(digits: Digits, row: Int, at: Int) -> Int {
  require 0 <= row < max_rows and 0 <= at < fields

  100 * pair_at(digits, row, 2 * at) + pair_at(digits, row, 2 * at + 1)
}

spec fn signed(size: Int, sign_flag: i32) -> Int {
  if sign_flag != 0 { -size } else { size }
}

pub spec fn are_decimal(digits: Digits, row: Int) -> Bool {
  require 0 <= row < max_rows

  every at in 0..shape.digit_count { digits[row * shape.digit_count + at] <= 9 }
}

const fields = 8

// The fields with a year, a date or an hour keep their halves in separate bits.
const weights: [i16; lanes] = [
  128, 128, 128, 100, 100, 100, 100, 100, 128, 128, 128, 100, 100, 100, 100, 100,
]

const month_days: [i32; lanes] = [0, 31, 28, 31, 30, 31, 30, 31, 31, 30, 31, 30, 31, 0, 0, 0]

// Marks a row as odd unless all its values are in range. An odd row's digits may be any bytes, so
// its lanes are left to wrap. No other row's can.
pub simd fn Values.decode(edit self, edit readings: Readings, groups: GroupCount) {
  claim every row in 0..groups * lanes {
    @is_decoded(row, readings.digits, (old readings.flags)[row], readings.flags[row])
  }

  for group in 0..groups {
    // The groups so far are decoded, and the rest still have their shapes' flags.
    invariant every row in 0..group * lanes {
      @is_decoded(row, readings.digits, (old readings.flags)[row], readings.flags[row])
    }

    invariant every row in group * lanes..max_rows {
      readings.flags[row] == (old readings.flags)[row]
    }

    first = group * lanes
    by_field = fields_of_group(readings, first)

    var flags = [i32(0); lanes], tenths = [i32(0); lanes]
    for k in 0..lanes { flags[k] = readings.flags[first + k] }
    for k in 0..lanes { @days[first + k] = joined(by_field[0][k], by_field[1][k]) }
    for k in 0..lanes {
      @latitudes[first + k] = in_units(by_field[2][k] & 127, by_field[3][k], flags[k] & shape.south)
    }

    for k in 0..lanes {
      @longitudes[first + k] = in_units(by_field[4][k], by_field[5][k], flags[k] & shape.west)
    }

    for k in 0..lanes { @depths[first + k] = by_field[6][k] }
    for k in 0..lanes {
      tenths[k] = rounded(by_field[7][k], flags[k] & shape.negative_magnitude)
    }

    for k in 0..lanes {
      is_valid = is_date(by_field[0][k], by_field[1][k])
        & (by_field[2][k] < 24 << 7)
        & (by_field[2][k] & 127 < 90)
        & (by_field[4][k] < 180)
        & (lowest <= tenths[k])
        & (tenths[k] <= highest)
      flags[k] = if is_valid { flags[k] } else { shape.odd }
    }

    for k in 0..lanes { readings.flags[first + k] = flags[k] }
    for k in 0..lanes {
      @magnitudes[first + k] = Magnitude(tenths[k].clamp(lowest, highest))
    }

    prove every k in 0..lanes {
      @latitudes[first + k] == in_units(
        by_field[2][k] & 127,
        by_field[3][k],
        (old readings.flags)[first + k] & shape.south,
      )
    }

    prove every k in 0..lanes {
      tenths[k]
        == rounded(by_field[7][k], (old readings.flags)[first + k] & shape.negative_magnitude)
    }

    prove every k in 0..lanes {
      readings.flags[first + k] == shape.odd
        or (readings.flags[first + k] == (old readings.flags)[first + k]
          and is_date(by_field[0][k], by_field[1][k])
          and @magnitudes[first + k] == tenths[k])
    }

    prove every k in 0..lanes {
      if are_decimal(readings.digits, first + k) {
        @days[first + k]
          == packed(readings.digits, first + k, 0) * 16_384 + packed(readings.digits, first + k, 1)
      }
    }

    prove every k in 0..lanes {
      @is_decoded(
        first + k,
        readings.digits,
        (old readings.flags)[first + k],
        readings.flags[first + k],
      )
    }
  }
}

// Whether a row is now odd, or else has the flags that it was given and the right values.
pub spec fn Values.is_decoded(self, row: Int, digits: Digits, given: i32, flags: i32) -> Bool {
  require 0 <= row < max_rows

  flags == shape.odd
    or (flags == given and if are_decimal(digits, row) { @are_right(row, digits, flags) })
}

const places = tens_and_ones()

fn tens_and_ones() -> [i8; 64] {
  var worth = [i8(1); 64]
  for k in 0..64 by 2 { worth[k] = 10 }
  worth
}

// A vector for each field, with a lane for each row.
inline fn fields_of_group(readings: Readings, first: Size) -> [[i32; lanes]; fields] {
  require first + lanes <= max_rows
  claim every at in 0..fields, k in 0..lanes {
    if are_decimal(readings.digits, first + k) {
      result[at][k] == packed(readings.digits, first + k, at)
    }
  }

  var by_row = [[i32(0); lanes]; fields]
  for pair in 0..fields {
    invariant every done in 0..pair, k in 0..lanes {
      spec row = first + 2 * done + k / fields
      if are_decimal(readings.digits, row) {
        by_row[done][k] == packed(readings.digits, row, k % fields)
      }
    }

    by_row[pair] = fields_of_two(readings, first + 2 * pair)
  }

  transpose(by_row)
}

inline fn transpose(rows: [[i32; lanes]; fields]) -> [[i32; lanes]; fields] {
  claim every at in 0..fields, k in 0..lanes { result[at][k] == rows[k / 2][k % 2 * fields + at] }

  unzip(unzip(unzip(rows)))
}

inline fn fields_of_two(readings: Readings, row: Size) -> [i32; lanes] {
  require row + 2 <= max_rows
  claim every k in 0..lanes {
    if are_decimal(readings.digits, row + k / fields) {
      result[k] == packed(readings.digits, row + k / fields, k % fields)
    }
  }

  var digits = [u8(0); 64], pairs = [i16(0); 32], both = [i32(0); lanes]
  for k in 0..64 { digits[k] = readings.digits[row * shape.digit_count + k] }
  for k in 0..32 {
    // The sum always fits, but only the clamped form is a single instruction.
    pair = i32(digits[2 * k]) * i32(places[2 * k]) + i32(digits[2 * k + 1]) * i32(places[2 * k + 1])
    pairs[k] = i16(pair.clamp(-32_768, 32_767))
  }

  for k in 0..lanes {
    both[k] = i32(pairs[2 * k]) * i32(weights[k]) + i32(pairs[2 * k + 1])
  }

  both
}

// A field as the vector code has it, by `weights`.
spec fn packed(digits: Digits, row: Int, at: Int) -> Int {
  require 0 <= row < max_rows and 0 <= at < fields

  (if at < 3 { 128 } else { 100 }) * pair_at(digits, row, 2 * at) + pair_at(digits, row, 2 * at + 1)
}

// Puts the even items before the odd ones. Three of these turn rows of eight fields into columns.
inline fn unzip(rows: [[i32; lanes]; fields]) -> [[i32; lanes]; fields] {
  claim every at in 0..fields, k in 0..lanes {
    result[at][k] == rows[at % 4 * 2 + k / 8][k % 8 * 2 + at / 4]
  }

  var parted = [[i32(0); lanes]; fields]
  for pair in 0..fields / 2 {
    for k in 0..lanes {
      parted[pair][k] = if k < 8 { rows[2 * pair][2 * k] } else { rows[2 * pair + 1][2 * k - 16] }
    }

    for k in 0..lanes {
      parted[pair + 4][k] = if k < 8 {
        rows[2 * pair][2 * k + 1]
      } else {
        rows[2 * pair + 1][2 * k - 15]
      }
    }
  }

  parted
}

// A day's code, from its two fields.
inline fn joined(year: i32, month_and_day: i32) -> i32 {
  claim if 0 <= year < 1 << 14 and 0 <= month_and_day < 1 << 14 {
    result == year * (1 << 14) + month_and_day
  }

  (year <<% 14) | month_and_day
}

inline fn in_units(degrees: i32, decimals: i32, sign_flag: i32) -> i32 {
  claim if 0 <= degrees < 10_000 and 0 <= decimals < 10_000 {
    result == signed(degrees * 10_000 + decimals, sign_flag)
  }

  size = degrees *% units_per_degree +% decimals
  if sign_flag != 0 { 0 -% size } else { size }
}

// Rounds a magnitude's hundredths to tenths.
inline fn rounded(size: i32, sign_flag: i32) -> i32 {
  claim if 0 <= size < 10_000 and lowest <= result <= highest {
    -5 <= signed(size, sign_flag) - 10 * result < 5
  }

  hundredths = if sign_flag != 0 { 0 -% size } else { size }

  // 6554 / 65536 divides these by 10. The 505 is half a tenth, less the lowest magnitude.
  (((hundredths +% 505) *% 6554) >> 16) + lowest
}

// The leap day of a century's year is left for the date library.
inline fn is_date(year: i32, month_and_day: i32) -> Bool {
  claim if result and 0 <= year < 100 * 128 and year % 128 < 100 and month_and_day >= 0 {
    Date.of(year / 128 * 100 + year % 128, month_and_day / 128, month_and_day % 128) is not none
  }

  (month, day) = (month_and_day >> 7, month_and_day & 127)
  is_leap_day = (month_and_day == (2 << 7) + 29) & (year & 3 == 0) & (year & 127 != 0)
  is_leap_day | ((month <= 12) & (day >= 1) & (day <= month_days[month & 15]))
}
