// A cell that's just a quote is meant as a ditto mark, but it opens a quoted cell, which swallows
// the rows up to the next quote. That can be valid CSV, so every reader has to look out for it.
import csv

pub data Ditto { line: Int }

pub const reason = "a quote that looks like a ditto mark opens a cell of several lines"

Ditto is Shown {
  fn text(self) -> Text { "line {@line}: {reason}" }
}

// Whether a ditto mark opened this cell, which is given without its quotes.
pub fn opened(cell: [u8]) -> Bool {
  (cell.starts_with(",") or cell.starts_with("\n") or cell.starts_with("\r\n")) and cell.has('\n')
}

// Where the first ditto mark is. A misplaced quote before it makes the answer meaningless.
pub fn find(text: [u8]) -> Size? {
  var at: Size = 0
  loop {
    open = at + try text[at..].find('"')
    close = try closing_quote(text, open + 1)
    if opened(text[open + 1..close]) { return open }
    at = close + 1
  }
}

// Has `parse` read this CSV, unless it has a ditto mark. Then `parse` gets just the text up to that
// mark, so that an earlier mistake is still the one that's named.
pub fn refusing<T, E>(text: Str, parse: fn(Str) -> T fails E | csv.ParseError) -> T {
  mark = find(text) else return parse(text)
  _ = parse(text[..mark + 1]) catch csv.ParseError { kind: :unclosed_quote, line } {
    fail Ditto { line }
  }

  panic("an odd number of quotes isn't CSV")
}

pub fn closing_quote(text: [u8], start: Size) -> Size? {
  var at = start
  loop {
    at += try text[at..].find('"')
    if text.get(at + 1) != '"' { return at }
    at += 2
  }
}
