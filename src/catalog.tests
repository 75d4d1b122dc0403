import system { FakeDisk }
import tasks

const header = "time,latitude,longitude,depth,mag\n"

with Fs, Disk, FileInfo, FileControl = FakeDisk.new()

fn events_in(bytes: [u8], piece_size: PieceSize = 1000) -> List<Event> {
  Fs.files["catalog"] = copy bytes
  saved_events(piece_size)
}

fn saved_events(piece_size: PieceSize) -> List<Event> {
  var pieces = Pieces { reader: io.reader("catalog"), piece_size }, events = List<Event>()
  columns = pieces.read_header()
  while pieces.next() is some(piece) {
    events.append(columns.events(piece.bytes, piece.first_line))
  }

  events
}

fn error_in(bytes: [u8], piece_size: PieceSize = 1000) -> Text {
  _ = events_in(bytes, piece_size) catch error { return "{error}" }
  "accepted"
}

const download = "\u{feff}place,Mag,time,depth,latitude,longitude\r\n"
  + "\"36 km WNW of Quirihue,\nChile\", 8.8 ,2010-02-27T06:34:11.530Z,22.9,-36.122,-72.898\r\n"

test "columns go by name, and the others are ignored" {
  day = Date { year: 2010, month: 2, day: 27 }
  expect events_in(download)
    == [Event { day, latitude: -36.122, longitude: -72.898, depth: 22.9, magnitude: 88 }]
}

test "a time counts by its day in UTC" {
  stamp = each(
    "2017-01-01",
    "2017-01-01T00:00:00Z",
    "2017-01-01 23:59:59.999999999",
    "2016-12-31T21:00:00-03:00",
    "2017-01-02T00:30:00+01:00",
  )

  expect parse_day(stamp) == Date { year: 2017, month: 1, day: 1 }
}

expect parse_day("2016-12-31T23:59:60.5Z") == Date { year: 2016, month: 12, day: 31 }
expect parse_day(each("", "2017-02-30", "01/02/2017", "2017-01-01T25:00:00", "2017-01-01x")) is none

test "a depth or a magnitude may be blank" {
  expect events_in(header + "2020-01-01,0,0, ,\n") is [Event { depth: none, magnitude: none, .. }]
}

test "a bad row is refused, with its line" {
  expect error_in(header + "\n2020-01-01,91,0,1,2\n")
    == `line 3: expected a latitude from -90 to 90, but found "91"`
  expect error_in(header + "2020-01-01,0,,1,2")
    == `line 2: expected a longitude from -180 to 180, but found ""`
  expect error_in(header + "2020-01-01,0,0,33000,2")
    == `line 2: expected a depth from -10 to 1000 km, but found "33000"`
  expect error_in(header + "2020-01-01,0,0,1,-9.9")
    == `line 2: expected a magnitude from -5.0 to 9.9, but found "-9.9"`
  expect error_in(header + "2020-01-01,0,0,1,4,2") == "line 2: expected 5 cells, but found 6"
  expect error_in(header + "\"2020") == "line 2: a quote isn't closed"
}

test "a header has to name each column once" {
  expect error_in("") == "line 1: there is no header"
  expect error_in(each("time,lat,lon,depth", "time,lat,lon,depth,mag,magnitude"))
    == "line 1: the header needs exactly one column named mag or magnitude"
}

test "a damaged catalog doesn't hang or panic" (position: u8, new_byte: u8?) {
  var bytes = copy download.bytes
  at = Int(position) % bytes.size
  if new_byte is some(byte) { bytes[at] = byte } else { bytes.truncate(at) }
  Fs.files["catalog"] = bytes
  count = tasks.isolated(limits: tasks.Limits { cpu: :total(1s) }, () => {
    (saved_events(1000).size) catch BadRow { .. } { 0 }
  })

  expect count <= 1
}

expect parse_day("9999-12-31T23:00:00-03:00") is none

table Filler  | text: Str {
  plain       | ",Iquique\n"
  quoted      | ",\"a \"\"b\"\",\nc\"\r\n"
  blank_after | ",\n\n"
}

type SmallPiece = Int where 1 <= it <= 100

test "however it's cut into pieces, each row is read once, and errors keep their lines" (
  fillers: List<Filler>,
  piece_size: SmallPiece,
) {
  var text = "\n\n\ntime,latitude,longitude,depth,mag,place\n"
  for at, filler in fillers { text.add("2020-01-01,0,0,{at % 1000},2{filler.text}") }
  events = events_in(text + "2020-01-01,0,0,-1,2,unended", piece_size)
  expect events.map(event => event.depth?.to_int())
    == List.filled_by(fillers.size + 1, at => some(if at < fillers.size { at % 1000 } else { -1 }))

  line = text.count("\n") + 1
  expect error_in(text + "x\ny\n", piece_size) == "line {line}: expected 6 cells, but found 1"
  expect error_in(text + "\"x\ny\n", piece_size) == "line {line}: a quote isn't closed"
}

test "a place name in Latin-1 is no obstacle" {
  row = concat(["time,lat,lon,depth,mag,place\n2020-01-01,0,0,1,2,Ays", [0xe9], "n\n"])
  expect events_in(row).size == 1
}

test "a byte-order mark may follow the header, but can't start a later row" {
  (row, marked) = ("2020-01-01,0,0,1,2\n", "\u{feff}2020-01-01,0,0,1,2\n")
  expect events_in(header + marked + row).size == 2
  expect error_in(header + row + marked, each(1, 1000)).starts_with("line 3: expected a time")
}

test "blank lines before the header are passed quickly" {
  Fs.files["catalog"] = concat(["\n".repeat(50_000), header, "2020-01-01,0,0,1,2\n"])
  expect tasks.isolated(limits: tasks.Limits { cpu: :total(5s) }, () => saved_events(1000).size)
    == 1
}

table Scrap | text: Str {
  line_feed | "\n"
  cr_lf     | "\r\n"
  cr        | "\r"
  mark      | "\u{feff}"
  quote     | "\""
  comma     | ","
  row       | "2020-01-01,0,0,1,2\n"
}

// A test counts CPU time in steps, so the limit doesn't depend on the machine.
test "a long run of anything is read or refused quickly, wherever it is" {
  scrap = each(Scrap.all).text + each("", "\n")
  (before, after) = each(("", header), (header, ""))
  Fs.files["catalog"] = concat([before, scrap.repeat(40_000 / scrap.size), after])
  piece_size = each(1, 100_000)
  count = tasks.isolated(limits: tasks.Limits { cpu: :total(1s) }, () => {
    (saved_events(piece_size).size) catch BadRow { .. } { 0 }
  })

  expect count
    == if before == header and scrap.starts_with("2020") { 40_000 / scrap.size } else { 0 }
}

// The error, and how much of the catalog had to be taken into pieces to find it.
fn error_and_reach(bytes: [u8], piece_size: PieceSize) -> (Text, Int) {
  Fs.files["catalog"] = copy bytes
  var pieces = Pieces { reader: io.reader("catalog"), piece_size }
  {
    columns = pieces.read_header()
    while pieces.next() is some(piece) { _ = columns.events(piece.bytes, piece.first_line) }
  } catch error {
    return ("{error}", pieces.reader.position())
  }

  ("accepted", pieces.reader.position())
}

test "a stray quote or carriage return is refused without holding the rest of the catalog" {
  row = "2020-01-01,0,0,1,2\n"
  (text, expected) = each(
    (
      header + "2020-01-01,0\",0,1,2\n" + row.repeat(5000),
      "line 2: an unquoted cell contains a quote",
    ),
    ((header + row.repeat(5000)).replace("\n", "\r"), "line 1: a CR isn't followed by an LF"),
  )

  (error, reach) = error_and_reach(text, 100)
  expect error == expected
  expect reach < 10_000
}

type FewFillers = List<Filler> where it.size <= 5

test "any damage gets the whole text's error, from a piece that ends soon after it" (
  fillers: FewFillers,
  position: u16,
  piece_size: SmallPiece,
) {
  var bytes = copy "time,latitude,longitude,depth,mag,place\n".bytes
  for filler in fillers { bytes.extend("2020-01-01,0,0,1,2{filler.text}") }
  bytes.insert(Int(position) % bytes.size, each('"', '\r', '\n', ','))

  // A quote that's never closed can only be told from a long cell at the end of the file.
  bytes.extend("2020-01-01,0,0,1,2,\"a\"\r\n".repeat(100))
  (error, reach) = error_and_reach(bytes, piece_size)
  expect error == error_in(bytes, bytes.size)
  expect error == "accepted" or reach < 1000
}

test "a message shows only the start of a long cell" {
  swallowed = "2020-01-01,0,0,1,2\n".repeat(1000)
  expect error_in(header + "\"{swallowed}\",0,0,1,2\n")
    == "line 2: expected a time such as 2010-02-27T06:34:11Z, but found \"{swallowed[..60]}…\""
}
