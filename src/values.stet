// Turns a batch's digits into whole numbers, a vector of rows at a time.
import time { Date }
import ./grid { Column, GroupCount, lanes }
import ./lines { max_rows }
import ./magnitudes { Magnitude, highest, lowest }
import ./shape
import ./shapes { Readings }

// A date's century, year, month and day, in seven bits each. Codes are in the order of their dates.
pub fn day_code(date: Date) -> i32 {
  i32(((date.year / 100) << 21) | ((date.year % 100) << 14) | (date.month << 7) | date.day)
}

pub fn date_of(code: Int) -> Date {
  year = (code >> 21) * 100 + ((code >> 14) & 127)
  Date.of(year, (code >> 7) & 127, code & 127) else panic("the code is a date's")
}

// The values of an odd row mean nothing.
pub data Values {
  days: Column = [0; max_rows],        // As `day_code` gives them.
  latitudes: Column = [0; max_rows],   // In the grid's units.
  longitudes: Column = [0; max_rows],  // Likewise.
  depths: Column = [0; max_rows],      // In tenths of a km, rounded down.
  magnitudes: [Magnitude; max_rows] = [0; max_rows],
}

const fields = 8

// The fields with a year, a date or an hour keep their halves in separate bits.
const weights: [i16; lanes] = [
  128, 128, 128, 100, 100, 100, 100, 100, 128, 128, 128, 100, 100, 100, 100, 100,
]

const month_days: [i32; lanes] = [0, 31, 28, 31, 30, 31, 30, 31, 31, 30, 31, 30, 31, 0, 0, 0]

// Marks a row as odd unless all its values are in range. An odd row's digits may be any bytes, so
// its lanes are left to wrap. No other row's can.
pub simd fn Values.decode(edit self, edit readings: Readings, groups: GroupCount) {
  for group in 0..groups {
    first = group * lanes
    var by_row = [[i32(0); lanes]; fields]
    for pair in 0..fields { by_row[pair] = fields_of_two(readings, first + 2 * pair) }
    by_field = unzip(unzip(unzip(by_row)))

    var flags = [i32(0); lanes], tenths = [i32(0); lanes]
    for k in 0..lanes { flags[k] = readings.flags[first + k] }
    for k in 0..lanes { @days[first + k] = (by_field[0][k] <<% 14) | by_field[1][k] }
    for k in 0..lanes {
      @latitudes[first + k] = units(by_field[2][k] & 127, by_field[3][k], flags[k] & shape.south)
    }

    for k in 0..lanes {
      @longitudes[first + k] = units(by_field[4][k], by_field[5][k], flags[k] & shape.west)
    }

    for k in 0..lanes { @depths[first + k] = by_field[6][k] }
    for k in 0..lanes {
      hundredths = if flags[k] & shape.negative_magnitude != 0 {
        0 -% by_field[7][k]
      } else {
        by_field[7][k]
      }

      // 6554 / 65536 divides these by 10. The 505 is half a tenth, less the lowest magnitude.
      tenths[k] = (((hundredths +% 505) *% 6554) >> 16) + lowest
    }

    for k in 0..lanes {
      is_valid = is_date(by_field[0][k], by_field[1][k])
        & (by_field[2][k] < 24 << 7)
        & (by_field[2][k] & 127 < 90)
        & (by_field[4][k] < 180)
        & (lowest <= tenths[k])
        & (tenths[k] <= highest)
      flags[k] = if is_valid { flags[k] } else { shape.odd }
    }

    for k in 0..lanes { readings.flags[first + k] = flags[k] }
    for k in 0..lanes {
      @magnitudes[first + k] = Magnitude(tenths[k].clamp(lowest, highest))
    }
  }
}

const places = tens_and_ones()

fn tens_and_ones() -> [i8; 64] {
  var worth = [i8(1); 64]
  for k in 0..64 by 2 { worth[k] = 10 }
  worth
}

inline fn fields_of_two(readings: Readings, row: Size) -> [i32; lanes] {
  require row + 2 <= max_rows

  var digits = [u8(0); 64], pairs = [i16(0); 32], both = [i32(0); lanes]
  for k in 0..64 { digits[k] = readings.digits[row * shape.digit_count + k] }
  for k in 0..32 {
    // The sum always fits, but only the clamped form is a single instruction.
    pair = i32(digits[2 * k]) * i32(places[2 * k]) + i32(digits[2 * k + 1]) * i32(places[2 * k + 1])
    pairs[k] = i16(pair.clamp(-32_768, 32_767))
  }

  for k in 0..lanes {
    both[k] = i32(pairs[2 * k]) * i32(weights[k]) + i32(pairs[2 * k + 1])
  }

  both
}

// Puts the even items before the odd ones. Three of these turn rows of eight fields into columns.
inline fn unzip(rows: [[i32; lanes]; fields]) -> [[i32; lanes]; fields] {
  var parted = [[i32(0); lanes]; fields]
  for pair in 0..fields / 2 {
    for k in 0..lanes {
      parted[pair][k] = if k < 8 { rows[2 * pair][2 * k] } else { rows[2 * pair + 1][2 * k - 16] }
    }

    for k in 0..lanes {
      parted[pair + 4][k] = if k < 8 {
        rows[2 * pair][2 * k + 1]
      } else {
        rows[2 * pair + 1][2 * k - 15]
      }
    }
  }

  parted
}

inline fn units(degrees: i32, decimals: i32, sign_flag: i32) -> i32 {
  size = degrees *% grid.units_per_degree +% decimals
  if sign_flag != 0 { 0 -% size } else { size }
}

// The leap day of a century's year is left for the date library.
inline fn is_date(year: i32, month_and_day: i32) -> Bool {
  (month, day) = (month_and_day >> 7, month_and_day & 127)
  is_leap_day = (month_and_day == (2 << 7) + 29) & (year & 3 == 0) & (year & 127 != 0)
  is_leap_day | ((month <= 12) & (day >= 1) & (day <= month_days[month & 15]))
}
