// Vector code has a coordinate as a whole number of units, with any further decimals dropped.

pub const units_per_degree = 10_000

pub fn degrees(units: i32) -> F64 { F64(units) / F64(units_per_degree) }

// Dropping decimals rounds toward zero, so unit 0 is twice as wide as the others.
pub spec fn is_in_unit(coordinate: F64, units: i32) -> Bool {
  -(1 << 30) < units < 1 << 30
    and (if units > 0 { degrees(units) <= coordinate } else { degrees(units - 1) < coordinate })
    and (if units < 0 { coordinate <= degrees(units) } else { coordinate < degrees(units + 1) })
}

pub fn unit_of(coordinate: F64) -> i32 {
  require -180.0 <= coordinate <= 180.0
  claim is_in_unit(coordinate, result)

  // The product is rounded, so only the comparisons can tell which side of `nearest` it's on.
  nearest = i32((coordinate * F64(units_per_degree)).round().to_int() else panic("it's finite"))
  if nearest > 0 and coordinate < degrees(nearest) { return nearest - 1 }
  if nearest < 0 and coordinate > degrees(nearest) { nearest + 1 } else { nearest }
}

pub proof fn units_are_in_order(low: F64, low_units: i32, high: F64, high_units: i32) {
  about is_in_unit(low, low_units), is_in_unit(high, high_units)

  require is_in_unit(low, low_units) and is_in_unit(high, high_units) and low_units < high_units

  claim low < high
}

pub proof fn unit_has_its_degrees(units: i32) {
  require -(1 << 30) < units < 1 << 30
  claim is_in_unit(degrees(units), units)
}
