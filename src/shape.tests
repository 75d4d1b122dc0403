const five = Columns { count: 5, time: 0, latitude: 1, longitude: 2, depth: 3, magnitude: 4 }
const usual = "2010-02-27T06:34:11.530Z,-36.122,-72.89875,22.95,8.8\n"

// The digits and flags of `text`, by the shape of `model`.
fn read_like(model: Str, text: Str, columns: Columns = five) -> (Text, Int)? {
  found = try Shape.of(model, columns)
  var read = [u8(0); digit_count]
  if not found.read(lines.load_at(text.pad_end(block_size, 'x'), 0), edit read) { return none }
  (read.chunks(4).map(field => field.map(digit => "{digit}").join("")).join(" "), found.flags)
}

test "a shape lines up the digits of any row that's like its own" {
  expect read_like(usual, "1999-12-31T23:59:59.000Z,-12.345,-67.89012,34.56,7.1\n")
    == ("1999 1231 2312 3450 0067 8901 0345 0710", south | west)

  short = "2020-01-02, 1 ,\"179\",-3.5,-0.25\r\n"
  expect read_like(short, short)
    == ("2020 0102 0001 0000 0179 0000 0000 0025", above_sea_level | negative_magnitude)
  expect read_like("2020-01-02,1,2,,\n", "2020-01-02,3,4,,\n")?.1 == no_depth | no_magnitude
}

test "a row doesn't fit if any byte but a digit differs" {
  at = each(0..usual.size)
  for byte in "/:,\"\n-".bytes {
    var changed = copy usual.bytes
    changed[at] = byte
    expect (read_like(usual, changed.utf8_lossy()) is none) == (byte != usual[at])
  }
}

test "a cell that isn't needed may have any text, but no more commas or quotes" {
  columns = Columns { count: 7, time: 1, latitude: 2, longitude: 3, depth: 4, magnitude: 5 }
  model = "ab1,2020-01-02,1,2,3,4,x\n"
  expect read_like(model, "é-,2020-01-02,1,2,3,4,\"y\"\n", columns)?.1 == 0
  expect read_like(model, "a{each(",", "\"", "\r")}1,2020-01-02,1,2,3,4,x\n", columns) is none
}

test "leap seconds and other time zones don't fit" {
  expect read_like(usual, usual.replace(each("34:11", ":11"), ":60")) is none
  utc = "2020-01-02 03:04:05+00:00,1,2,3,4\n"
  expect read_like(utc, utc)?.1 == 0
  expect read_like(utc, utc.replace("+00", "+01")) is none
}

test "unusual forms make a shape odd" {
  text = each(
    "2020-01-02T03:04:05-03:00,1,2,3,4\n",
    "2020-01-02T03:04:05.Z,1,2,3,4\n",
    "2020-01-02,1e1,2,3,4\n",
    "2020-01-02,1,2,-10,4\n",
    "2020-01-02,1,2,69.9999999999999999,4\n",
    "2020-01-02,1,2,3,-0.251\n",
    "2020-01-02,1,2,3,\"4\n\"\n",
    "2020-01-02,1.{"0".repeat(50)},2,3,4\n",
  )

  expect read_like(text, text)?.1 == odd
}
