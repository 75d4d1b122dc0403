import csv
import random
import ./samples

// The plain version: where each row ends, and how many separators are before that.
fn plain_ends(text: [u8], follows_quotes: Bool) -> List<(Int, Int)> {
  var ends = List<(Int, Int)>(), is_quoted = false, commas = 0
  for at, byte in text {
    if follows_quotes and byte == '"' { is_quoted = not is_quoted }
    if not is_quoted and byte == ',' { commas += 1 }
    if not is_quoted and byte == '\n' { ends.push((at + 1, commas)) }
  }

  ends.truncate(max_rows)
  ends
}

fn padded(text: [u8]) -> List<u8> { concat([text, "\n".repeat(2 * block_size)]) }

fn is_csv(text: [u8]) -> Bool {
  lossy = text.utf8_lossy()
  var rows = csv.reader(lossy, ',')
  _ = rows.read_all() catch _ { return false }
  true
}

test "rows are found as they are a byte at a time" (seed: u32) {
  var rng = random.new(seed), lines = Lines {}
  columns = samples.any_columns(edit rng)
  for count in [samples.pick(edit rng, [40, 400]), rng.below(10)] {
    var text = samples.any_rows(edit rng, columns, Size(count), 10)
    if rng.below(2) == 0 { text = concat(["\n".repeat(rng.below(300)), text]) }
    scanned = text.first_items(max_blocks * block_size)

    split = lines.split(padded(text), text.size)
    expect List.filled_by(split, row => Int(lines.starts[row + 1]))
      == plain_ends(scanned, false).map(end => end.0)

    found = lines.follow_quotes(padded(text), text.size)
    expect List.filled_by(found, r => (Int(lines.starts[r + 1]), Int(lines.commas_before[r + 1])))
      == plain_ends(scanned, true)
  }
}

test "a misplaced quote or carriage return is noticed wherever it is in a block" {
  lead = "a".repeat(each(56..66) + each(0, 7 * block_size))
  var lines = Lines {}
  for bad in [",a\"b\"", ",\"a\"b", ",a\rb", ",\"a\"\r,", ",\r\"a\""] {
    expect lines.follow_quotes(padded("{lead}{bad}\n"), lead.size + bad.size + 1) == 0
  }

  for good in [",\"a\"\"b\"", ",\"a\",b", ",\"a\rb\"", ",\"a\"\r", ",\"\n\""] {
    expect lines.follow_quotes(padded("{lead}{good}\n"), lead.size + good.size + 1) == 1
  }
}

test "the rows that are found in damaged text are valid CSV" (seed: u32) {
  var rng = random.new(seed), lines = Lines {}
  columns = samples.any_columns(edit rng)
  var text = samples.any_rows(edit rng, columns, 5, 3)
  samples.damage(edit rng, edit text)
  found = lines.follow_quotes(padded(text), text.size)
  expect is_csv(text[..lines.starts[found]])
}
