// Quoted cells in CSV, for the readers that work on bytes where they lie.

// The quote that ends a cell whose text begins at `start`. A doubled quote is part of the text.
pub fn find_closing(text: [u8], start: Size) -> Size? {
  var at = start
  loop {
    at += try text[at..].find('"')
    if text.get(at + 1) != '"' { return at }
    at += 2
  }
}
