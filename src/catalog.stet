// Reads the events in a CSV catalog. The column names are those of the USGS's downloads.
import csv
import io
import time { Date }
import ./depths { Depth }
import ./dittos { Ditto }
import ./magnitudes { Magnitude }
import ./segments { Latitude, Longitude }

// Real catalogs leave some depths and magnitudes blank.
pub data Event {
  day: Date,
  latitude: Latitude,
  longitude: Longitude,
  depth: Depth?,
  magnitude: Magnitude?,
}

pub data BadRow { line: Int, reason: Text }

BadRow is Shown {
  fn text(self) -> Text { "line {@line}: {@reason}" }
}

// Where each value is in a row.
pub data Columns {
  count: Size,
  time: Size,
  latitude: Size,
  longitude: Size,
  depth: Size,
  magnitude: Size,
}

fn Columns.of(header: [Text], line: Int) -> Columns {
  Columns {
    count: header.size,
    time: find_column(header, line, ["time", "date"]),
    latitude: find_column(header, line, ["latitude", "lat"]),
    longitude: find_column(header, line, ["longitude", "lon"]),
    depth: find_column(header, line, ["depth"]),
    magnitude: find_column(header, line, ["mag", "magnitude"]),
  }
}

pub fn Columns.last_needed(self) -> Size {
  max(max(max(@time, @latitude), max(@longitude, @depth)), @magnitude)
}

fn find_column(header: [Text], line: Int, names: [Str]) -> Size {
  var found = List<Size>()
  for column, heading in header {
    if names.any(name => heading.trim().equals_no_case_ascii(name)) { found.push(column) }
  }

  [column] = found else fail BadRow {
    line,
    reason: "the header needs exactly one column named {names.join(" or ")}",
  }

  column
}

const byte_order_mark = "\u{feff}"

// Whole rows of the file, so that each core can parse a piece of its own.
pub data Piece { first_line: Int, bytes: List<u8> }
pub data Pieces { reader: io.Reader, piece_size: PieceSize, line: Int = 1 }
pub type PieceSize = Int where it >= 1

pub fn Pieces.read_header(edit self) -> Columns {
  while @take_rows(1) is some(piece) {
    columns = read_rows(piece.bytes.utf8_lossy(), piece.first_line, (edit rows) => {
      if rows.next() { some(Columns.of(rows.row, piece.first_line + rows.line - 1)) } else { none }
    }) else continue

    // A header may have been put in front of a file that had none.
    _ = @reader.fill(byte_order_mark.size)
    if @reader.buffered().starts_with(byte_order_mark) { @reader.skip(byte_order_mark.size) }
    return columns
  }

  fail BadRow { line: 1, reason: "there is no header" }
}

pub fn Pieces.next(edit self) -> Piece? { @take_rows(@piece_size) }

// Takes the rows up to the first that ends past `size` bytes, or all that's left. A misplaced quote
// or carriage return can hide every later row's end, so a piece that has one may end anywhere. It's
// refused when it's parsed.
fn Pieces.take_rows(edit self, size: PieceSize) -> Piece? {
  claim never uses files except [files.read]
  claim @reader.name == old @reader.name and @reader.end == old @reader.end

  // A piece has just the bytes that were passed, and there's none only at the end of the input.
  claim every contents: List<u8> {
    if succeeds and io.holds(@reader.name, contents) {
      spec from = (old self).reader.position()
      match result {
        some(piece) => from <= @reader.position() <= contents.size
          and piece.bytes == contents[from..@reader.position()]
        none => from == @reader.position() >= min(contents.size, @reader.end)
      }
    }
  }

  var wanted = size + size / 16 + 1
  loop {
    invariant wanted >= 1 and @reader.position() == (old self).reader.position()

    available = min(@reader.fill(wanted), wanted)
    if available == 0 { return none }
    ahead = @reader.buffered()[..available]
    row_end = row_end_past(ahead, size)
    if row_end is none and available == wanted and can_start_csv(ahead) {
      wanted *= 2
      continue
    }

    piece = Piece { first_line: @line, bytes: copy ahead[..row_end else available] }
    @reader.skip(piece.bytes.size)
    @line += piece.bytes.count(byte => byte == '\n')
    return piece
  }
}

// The end of the first row that goes past `size` bytes.
fn row_end_past(bytes: [u8], size: Size) -> Size? {
  // It's just after a line feed that isn't in a quoted cell.
  claim if result is some(end) {
    size < end <= bytes.size
      and bytes[end - 1] == '\n'
      and bytes[..end].count(byte => byte == '"') % 2 == 0
  }

  if size >= bytes.size { return none }
  var quotes = bytes[..size].count(byte => byte == '"')
  for at in size..bytes.size {
    if bytes[at] == '"' { quotes += 1 }
    if bytes[at] == '\n' and quotes % 2 == 0 { return at + 1 }
  }

  none
}

// Whether these bytes are CSV, or could be with more after them.
fn can_start_csv(bytes: [u8]) -> Bool {
  text = (bytes.strip_suffix("\r") else bytes).utf8_lossy()
  var rows = csv.reader(text, ',')
  loop {
    has_row = rows.next() catch error { return error.kind is :unclosed_quote }
    if not has_row { return true }
  }
}

// Gives `read` a reader for a piece's text, and names a mistake by its line in the file.
fn read_rows<T>(
  text: Str,
  first_line: Int,
  read: fn(edit csv.Reader) -> T fails BadRow | csv.ParseError,
) -> T {
  dittos.parse_or_refuse(text, part => {
    var rows = csv.reader(part, ',')
    read(edit rows)
  }) catch error {
    fail match take error {
      csv.ParseError(bad) => BadRow {
        line: first_line + bad.line - 1,
        reason: "{bad.kind.message()}",
      }
      Ditto(mark) => BadRow { line: first_line + mark.line - 1, reason: dittos.reason }
      BadRow(row) => row
    }
  }
}

// Reads whole rows, and stops at the first bad one.
pub fn Columns.events(self, bytes: [u8], first_line: Int) -> List<Event> {
  // Place names may be in Latin-1. A damaged byte in a column that matters is still refused.
  var text = bytes.utf8_lossy()

  // The reader drops one byte-order mark, but this isn't the start of the file.
  if text.starts_with(byte_order_mark) { text.insert(0, byte_order_mark) }
  read_rows(text, first_line, (edit rows) => {
    var events = List<Event>()
    while rows.next() { events.push(@event(rows.row, first_line + rows.line - 1)) }
    events
  })
}

fn Columns.event(self, row: [Text], line: Int) -> Event {
  if row.size != @count {
    fail BadRow { line, reason: "expected {@count} cells, but found {row.size}" }
  }

  day = parse_day(row[@time].trim())
    else fail bad_cell(line, row[@time], "a time such as 2010-02-27T06:34:11Z")
  latitude = parse_latitude(row[@latitude].trim())
    else fail bad_cell(line, row[@latitude], "a latitude from -90 to 90")
  longitude = parse_longitude(row[@longitude].trim())
    else fail bad_cell(line, row[@longitude], "a longitude from -180 to 180")

  depth = parse_depth(row[@depth].trim())
  if depth is none and not row[@depth].is_blank() {
    fail bad_cell(line, row[@depth], "a depth from -10 to 1000 km")
  }

  magnitude = magnitudes.parse(row[@magnitude].trim())
  if magnitude is none and not row[@magnitude].is_blank() {
    fail bad_cell(line, row[@magnitude], "a magnitude from -5.0 to 9.9")
  }

  Event { day, latitude, longitude, depth, magnitude }
}

// Stray quotes can make one cell of most of the file.
const max_shown_bytes = 60

fn bad_cell(line: Int, cell: Str, expected: Str) -> BadRow {
  shown = cell.first_bytes(max_shown_bytes) + if cell.size > max_shown_bytes { "…" } else { "" }
  BadRow { line, reason: "expected {expected}, but found \"{shown}\"" }
}

pub fn parse_latitude(text: [u8]) -> Latitude? { Latitude.of(try text.to_float()) }
pub fn parse_longitude(text: [u8]) -> Longitude? { Longitude.of(try text.to_float()) }
pub fn parse_depth(text: [u8]) -> Depth? { Depth.of(try text.to_float()) }

// The UTC day of a date or a time. A time with no offset is in UTC.
pub fn parse_day(text: [u8]) -> Date? {
  if text.size == "2010-02-27".size { return Date.parse(text) }
  moment = try (time.parse(text) else time.parse(concat([text, "Z"])))

  // The library reads a leap second as the first second of the next day.
  is_leap_second = text[17..].starts_with("60")
  time.date(if is_leap_second { moment - 1s } else { moment })
}
