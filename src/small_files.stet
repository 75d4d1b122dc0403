// What the segments, the changes and the windows share as CSV. Their columns go by name, and
// neither a heading's capitals nor the spaces around a cell matter.
import csv

// Reads the header.
pub fn open(text: Str) -> csv.Reader {
  var rows = csv.named_reader(text, ',')
  rows.rename_columns(name => name.trim().lower_ascii())
  rows
}

// The row that the reader is on.
pub fn decode<T: csv.Csv + Owned>(rows: csv.Reader) -> T {
  rows.decode<T>(csv.RecordOptions { trim_cells: true })
}
