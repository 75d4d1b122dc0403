// A cell that's just a quote is meant as a ditto mark, but it opens a quoted cell, which swallows
// the rows up to the next quote. That can be valid CSV, so every reader has to look out for it.
import csv
import ./quotes

pub data Ditto { line: Int }

pub const reason = "a quote that looks like a ditto mark opens a cell of several lines"

Ditto is Shown {
  fn text(self) -> Text { "line {@line}: {reason}" }
}

// Whether a ditto mark opened this cell, which is given without its quotes.
pub fn opened(cell: [u8]) -> Bool {
  (cell.starts_with(",") or cell.starts_with("\n") or cell.starts_with("\r\n")) and cell.has('\n')
}

// Where the first ditto mark is. A misplaced quote before it makes the answer meaningless.
pub fn find(text: [u8]) -> Size? {
  var at: Size = 0
  loop {
    open = at + try text[at..].find('"')
    close = try quotes.find_closing(text, open + 1)
    if opened(text[open + 1..close]) { return open }
    at = close + 1
  }
}

// Has `parse` read this CSV, but fails if it has a ditto mark.
pub fn parse_or_refuse<T, E>(text: Str, parse: fn(Str) -> T fails E | csv.ParseError) -> T {
  mark = find(text) else return parse(text)

  // Cutting the text just after the mark leaves its quote unclosed, on purpose. `parse` then fails
  // at any earlier mistake, which is the one to name, or else at that quote, which gives its line.
  left_unclosed = text[..mark + 1]
  _ = parse(left_unclosed) catch csv.ParseError { kind: :unclosed_quote, line } {
    fail Ditto { line }
  }

  panic("an odd number of quotes isn't CSV")
}
