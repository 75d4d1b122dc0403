import csv
import random
import ./samples

// The plain version: where each row ends, and how many separators it has.
fn plain_ends(text: [u8], start: Size, follows_quotes: Bool) -> List<(Int, Int)> {
  var ends = List<(Int, Int)>(), is_quoted = false, commas = 0
  for at in start..text.size {
    if follows_quotes and text[at] == '"' { is_quoted = not is_quoted }
    if not is_quoted and text[at] == ',' { commas += 1 }
    if not is_quoted and text[at] == '\n' { ends.push((at + 1, replace(edit commas, 0))) }
  }

  ends.truncate(max_rows)
  ends
}

fn padded(text: [u8]) -> List<u8> { concat([text, "\n".repeat(margin)]) }

fn is_csv(text: [u8]) -> Bool {
  lossy = text.utf8_lossy()
  var rows = csv.reader(lossy, ',')
  _ = rows.read_all() catch _ { return false }
  true
}

test "rows are found as they are a byte at a time" (seed: u32) {
  var rng = random.new(seed), lines = Lines {}
  columns = samples.any_columns(edit rng)
  for count in [samples.pick(edit rng, [40, 400]), rng.below(10)] {
    var text = samples.any_rows(edit rng, columns, Size(count), 10)
    if rng.below(3) == 0 { text = concat(["\n".repeat(rng.below(2 * max_rows)), text]) }
    start = Skew(rng.below(block_size))
    text = concat([List.filled_by(start, _ => samples.pick(edit rng, "a,\"\r\n".bytes)), text])
    scanned = text.first_items(max_blocks * block_size)

    split = lines.split(padded(text), start, text.size)
    expect List.filled_by(split, row => Int(lines.start(row + 1)))
      == plain_ends(scanned, start, false).map(end => end.0)

    found = lines.follow_quotes(padded(text), start, text.size)
    expect List.filled_by(found, row => (Int(lines.start(row + 1)), Int(lines.comma_count(row))))
      == plain_ends(scanned, start, true)
  }
}

test "a misplaced quote, carriage return or ditto mark is noticed wherever it is in a block" {
  lead = "a".repeat(each(56..66) + each(0, 7 * block_size))
  var lines = Lines {}
  for bad in [",a\"b\"", ",\"a\"b", ",a\rb", ",\"a\"\r,", ",\r\"a\""] {
    expect lines.follow_quotes(padded("{lead}{bad}\n"), 0, lead.size + bad.size + 1) == 0
  }

  for marked in [",\"\n\"", ",\"\r\n\"", ",\",\"\"\n\"", ",\",{"a".repeat(600)}\n\""] {
    expect lines.follow_quotes(padded("{lead}{marked}\n"), 0, lead.size + marked.size + 1) == 0
  }

  for good in [",\"a\"\"b\"", ",\"a\",b", ",\"a\rb\"", ",\"a\"\r", ",\" \n\"", ",\",\",\"a\n\""] {
    expect lines.follow_quotes(padded("{lead}{good}\n"), 0, lead.size + good.size + 1) == 1
  }
}

test "the rows that are found in damaged text are valid CSV" (seed: u32) {
  var rng = random.new(seed), lines = Lines {}
  columns = samples.any_columns(edit rng)
  var text = samples.any_rows(edit rng, columns, 5, 3)
  samples.damage(edit rng, edit text)
  found = lines.follow_quotes(padded(text), 0, text.size)
  expect is_csv(text[..lines.start(found)])
}
