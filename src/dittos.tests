import random
import ./samples { pick }

fn outcome(text: Str) -> Text {
  rows = parse_or_refuse(text, part => csv.rows(part, ',')) catch error { return "{error}" }
  "{rows.size} rows"
}

test "a ditto mark is named by its own line, whatever closes its cell" {
  rest = each(",a\n\",b\n", "\nb,\"\n", "\r\n\"\"\"", "\nb,\"Calama, Chile\"\n")
  expect outcome("a,b\n\"c\nd\",\"{rest}") == "line 3: {reason}"
}

test "an earlier mistake comes first, and a quote that's never closed is just that" {
  expect outcome("5\",a\n\"\n\"\n").starts_with("an unquoted cell contains a quote, on line 1")
  expect outcome("a\n\"\nb\n") == "a quote isn't closed, on line 2"
}

test "of all valid CSV, just the cells that the rule names are refused" (seed: u32) {
  var rng = random.new(seed), text = "", first_line: Int? = none, count = 0
  for _ in 0..1 + rng.below(5) {
    parts =
      List.filled_by(rng.below(4), _ => pick(edit rng, [",", "\n", "\r\n", "\r", "\"\"", "a"]))
    cell = parts.join("")
    starts_oddly = cell.bytes is [',' | '\n', ..] | ['\r', '\n', ..]
    if first_line is none and starts_oddly and cell.count("\n") > 0 {
      first_line = text.count("\n") + 1
    }

    text.add("x,\"{cell}\"\n")
    count += 1
  }

  expect outcome(text) == (first_line.map(line => "line {line}: {reason}") else "{count} rows")
}
