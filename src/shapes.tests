import random
import ./samples

test "the table gives each row what its own shape does, or calls it odd" (seed: u32) {
  var rng = random.new(seed), shapes = Shapes.new(), rows = Lines.new(), readings = Readings.new()
  columns = samples.any_columns(edit rng)
  body = samples.any_rows(edit rng, columns, 30, 20).repeat(2)
  text = concat([body, "\n".repeat(lines.margin)])
  count = rows.follow_quotes(text, 0, body.size)
  shapes.read(text, columns, rows, count, edit readings)
  for row in 0..count {
    if readings.flags[row] == shape.odd { continue }
    own = Shape.of(text[rows.start(row)..], columns) else panic("the row is valid")
    var digits = [u8(0); digit_count]
    expect own.read(lines.load_at(text, rows.start(row)), edit digits)
    expect readings.digits.chunk(row, digit_count) == digits[..]
    expect readings.flags[row] == own.flags
  }
}

test "a shape is learned once, until the table is full" {
  columns = Columns { count: 5, time: 0, latitude: 1, longitude: 2, depth: 3, magnitude: 4 }
  var shapes = Shapes.new(), rows = Lines.new(), readings = Readings.new()
  for kind in 0..max_shapes + 9 {
    numbers = [kind % 11, kind / 11 % 11, kind / 121].map(places => "1.5{"0".repeat(places)}")
    body = "2020-01-02,{numbers.join(",")},4\n".repeat(2)
    text = body + "\n".repeat(lines.margin)
    count = rows.split(text, 0, body.size)
    shapes.read(text, columns, rows, count, edit readings)
    expect shapes.known.size == min(kind + 2, max_shapes)
    expect readings.flags[1] == if kind + 2 <= max_shapes { 0 } else { shape.odd }
  }
}
