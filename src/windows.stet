// How far from an earthquake, and for how long after it, others are taken for its aftershocks.
import csv
import ./magnitudes { Magnitude }
import ./small_files

pub type Km = F64 where 0.0 <= it <= 2000.0, "must be from 0 to 2000"
pub type Days = Int where 0 <= it <= 36_500

// It's for earthquakes from `magnitude` up to the next window's.
pub data Window { magnitude: Magnitude, km: Km, days: Days }

pub type Windows { pub readonly rows: List<Window> }
  // No magnitude is repeated.
  claim every later in 0..@rows.size {
    every at in 0..later { @rows[at].magnitude != @rows[later].magnitude }
  }

// As with a magnitude, zeros may follow the point.
type Whole = Decimal(0)
type DaysCell = Whole where 0 <= it <= 36_500, "must be from 0 to 36500"

data Row { mag: magnitudes.Chosen, km: Km, days: DaysCell }
Row is csv.Csv

pub type Problem = no_column(line: Size, name: Text) | no_rows(line: Size) | repeat(line: Size)

Problem is Shown {
  fn text(self) -> Text {
    match self {
      :no_column(line, name) => "line {line}: the header has no column named {name}"
      :no_rows(line) => "line {line}: no rows follow the header"
      :repeat(line) => "line {line}: an earlier row has this mag"
    }
  }
}

pub fn Windows.parse(text: Str) -> Windows {
  var reader = small_files.open(text), rows = List<Window>()
  header_line = reader.line
  for name in ["mag", "km", "days"] {
    if not reader.names.has(name) { fail Problem.no_column(header_line, name) }
  }

  while reader.next() {
    row = small_files.decode<Row>(reader)
    magnitude = magnitudes.of_chosen(row.mag)
    if rows.any(earlier => earlier.magnitude == magnitude) { fail Problem.repeat(reader.line) }
    rows.push(Window { magnitude, km: row.km, days: row.days.units })
  }

  if rows.is_empty() { fail Problem.no_rows(header_line) }
  Windows { rows }
}

// The row with the largest magnitude at or below this one.
pub fn Windows.find(self, magnitude: Magnitude) -> Window? {
  claim (result is none) == every row in @rows { row.magnitude > magnitude }
  claim if result is some(window) {
    window.magnitude <= magnitude
      and (any row in @rows { identical(row, window) })
      and every row in @rows {
        row.magnitude <= window.magnitude or row.magnitude > magnitude
      }
  }

  @rows.filter(row => row.magnitude <= magnitude).max_by(row => row.magnitude)
}
