test unit_of {
  0.0       => 0
  -0.00005  => 0
  -30.1     => -301_000
  -30.10001 => -301_000
  -30.09999 => -300_999
  17.00005  => 170_000
  180.0     => 1_800_000
}

type Written = Decimal(12)
type Units = i32 where 0 <= it < 180 * units_per_degree

// The proofs take this for granted, since they can't see into the parsing of floats.
test "a number with up to 12 decimals is in the unit that its first four give" (units: Units) {
  (sign, dropped) = (each(1, -1), each(0, 1, 99_999_999))
  text = Written.units(sign * (Int(units) * 100_000_000 + dropped)).text()
  expect text.to_float().map(unit_of) == i32(sign * units)
}
