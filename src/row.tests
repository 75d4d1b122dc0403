import random
import ./samples

test "a row that's taken is read as the plain reader reads it" (seed: u32) {
  var rng = random.new(seed)
  columns = samples.any_columns(edit rng)
  for _ in 0..20 {
    var text = samples.any_rows(edit rng, columns, 1, 3)
    expect Row.at(text, 0, columns) is not none

    if rng.below(2) == 0 { samples.damage(edit rng, edit text) }
    row = Row.at(text, 0, columns) else continue
    event = row.event(text) else continue
    expect columns.events(text[..row.next], 1) == [event]
  }
}

test "rows with misplaced quotes, line ends or commas aren't taken" {
  columns = Columns { count: 5, time: 0, latitude: 1, longitude: 2, depth: 3, magnitude: 4 }
  ending = each("a\"b\n", "\"a\"b\n", "\"a\n", "a\rb\n", "a,b\n", "\"\n\"\n", "\"\r\n\"\n")
  expect Row.at("2020-01-01,0,0,1," + ending, 0, columns) is none
  expect Row.at("2020-01-01,0,0,1\n2\n", 0, columns) is none
}
