// Reads one row where it lies, with no copies. It takes only rows that `Columns.events` would, and
// leaves the rest for that to read or to refuse.
import masks
import ./catalog { Columns, Event }
import ./dittos
import ./magnitudes
import ./quotes

// Where a cell's text is, without its quotes. `next` is just past its comma or line ending.
pub data Cell { start: Size, end: Size, next: Size }

pub data Row {
  time: Cell,
  latitude: Cell,
  longitude: Cell,
  depth: Cell,
  magnitude: Cell,
  next: Size,
}

pub fn Row.at(text: [u8], start: Size, columns: Columns) -> Row? {
  unset = Cell { start, end: start, next: start }
  var time = unset, latitude = unset, longitude = unset, depth = unset, magnitude = unset
  var next = start
  for column in 0..columns.count {
    cell = try cell_at(text, next, column == columns.count - 1)
    if column == columns.time { time = cell }
    if column == columns.latitude { latitude = cell }
    if column == columns.longitude { longitude = cell }
    if column == columns.depth { depth = cell }
    if column == columns.magnitude { magnitude = cell }
    next = cell.next
  }

  Row { time, latitude, longitude, depth, magnitude, next }
}

pub fn Row.event(self, text: [u8]) -> Event? {
  (depth, magnitude) = (@depth.trimmed(text), @magnitude.trimmed(text))
  Event {
    day: try catalog.parse_day(@time.trimmed(text)),
    latitude: try catalog.parse_latitude(@latitude.trimmed(text)),
    longitude: try catalog.parse_longitude(@longitude.trimmed(text)),
    depth: if depth.is_empty() { none } else { some(try catalog.parse_depth(depth)) },
    magnitude: if magnitude.is_empty() { none } else { some(try magnitudes.parse(magnitude)) },
  }
}

pub fn Cell.trimmed(self, text: [u8]) -> [u8] { text[@start..@end].trim() }

pub fn Cell.trimmed_start(self, text: [u8]) -> Size { @end - text[@start..@end].trim_start().size }

// Returns the position after the line ending that's here.
pub fn past_line_end(text: [u8], at: Size) -> Size? {
  if text.get(at) == '\n' { return at + 1 }
  if text.get(at) == '\r' and text.get(at + 1) == '\n' { at + 2 } else { none }
}

inline fn cell_at(text: [u8], at: Size, is_last: Bool) -> Cell? {
  is_quoted = text.get(at) == '"'
  start = at + Int(is_quoted)
  end = if is_quoted { try quotes.find_closing(text, start) } else { unquoted_end(text, start) }
  if is_quoted and dittos.opened(text[start..end]) { return none }
  after = end + Int(is_quoted)
  if is_last {
    return Cell { start, end, next: try past_line_end(text, after) }
  }

  if text.get(after) == ',' { Cell { start, end, next: after + 1 } } else { none }
}

inline fn unquoted_end(text: [u8], start: Size) -> Size {
  var at = start
  while at + 16 <= text.size {
    found = masks.bitmask_x16(k => ends_cell(text[at + k]))
    if found != 0 { return at + found.trailing_zeros() }
    at += 16
  }

  at + (text[at..].find_where(ends_cell) else text.size - at)
}

inline fn ends_cell(byte: u8) -> Bool {
  (byte == ',') | (byte == '"') | (byte == '\r') | (byte == '\n')
}
