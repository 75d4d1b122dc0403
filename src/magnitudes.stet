// Magnitudes, as whole tenths, so that counting and adding them is exact.

pub const lowest = -50
pub const highest = 99
pub const bin_count = highest - lowest + 1

// 42 is magnitude 4.2. The range has every earthquake that a regional network can record, and
// leaves out placeholders such as -9.9 and 9.99. One byte each puts 32 in a vector.
pub type Magnitude = i8 where lowest <= it <= highest

// Rounds to the nearest tenth. A half goes up, even below zero, so that all bins are equally wide.
pub fn parse(text: [u8]) -> Magnitude? {
  value = try text.to_float()
  Magnitude.of(try (value * 10.0 + 0.5).floor().to_int())
}

pub fn format(magnitude: Magnitude) -> Text { (F64(magnitude) / 10.0).to_fixed(1) }

// A magnitude that the user chooses. It isn't rounded, so it has to be a whole number of tenths.
pub type Chosen = Tenths where -5.0 <= it <= 9.9, "must be from -5.0 to 9.9"
pub type Tenths = Decimal(1)

pub fn of_chosen(chosen: Chosen) -> Magnitude { Magnitude(chosen.units) }

pub fn parse_chosen(text: Str) -> Magnitude? { of_chosen(try Chosen.of(try Tenths.read(text))) }
