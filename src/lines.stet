// Finds where a batch of rows start, from a bit mask for each block of 64 bytes.
import masks

pub const max_rows = 256
pub const block_size = 64
const max_blocks = 256
const group_size = 8  // A vector holds the masks of this many blocks.

// A block can take the count past `max_rows`.
const room = max_rows + block_size + 1

pub type RowCount = Int where 0 <= it <= max_rows
type BlockCount = Int where 0 <= it <= max_blocks

// Each block's mask is at its number plus one, so that every block has two neighbors.
type Masks = [u64; max_blocks + 2]

pub type Lines {
  // Row r is from `starts[r]` to `starts[r + 1]`.
  pub readonly starts: [u16; room] = [0; room],
  // After `follow_quotes`, the count of the separators before each start.
  pub readonly commas_before: [u16; room] = [0; room],
  line_feeds: Masks = [0; max_blocks + 2],
  returns: Masks = [0; max_blocks + 2],
  commas: Masks = [0; max_blocks + 2],
  quotes: Masks = [0; max_blocks + 2],
  // All ones if the block starts in a quoted cell.
  carries: Masks = [0; max_blocks + 2],
}

pub fn Lines.new() -> Lines { Lines {} }

// Takes every line feed for the end of a row. Returns how many rows it found in the first `size`
// bytes, and leaves at least a block of `text` after them.
pub simd fn Lines.split(edit self, text: [u8], size: Size) -> RowCount {
  var count: Size = 0
  for block in 0..block_count(text, size) {
    if count >= max_rows { break }
    var ends = mask_of(load_at(text, block * block_size), '\n')
    (after, next) = (block * block_size + 1, count + ends.count_ones())

    // Few blocks have more than two, so this saves a branch that's hard to predict.
    for step in 1..=2 {
      @starts[count + step] = u16(after + ends.trailing_zeros())
      ends = masks.clear_first_set_bit(ends)
    }

    var at = count + 3
    while ends != 0 {
      @starts[at] = u16(after + ends.trailing_zeros())
      (ends, at) = (masks.clear_first_set_bit(ends), at + 1)
    }

    count = next
  }

  @rows_within(count, size)
}

// Like `split`, but passes over quoted cells, and counts the separators. It finds no rows if the
// text has a misplaced quote or carriage return.
pub fn Lines.follow_quotes(edit self, text: [u8], size: Size) -> RowCount {
  blocks = block_count(text, size)
  @classify(text, blocks)
  if @drop_quoted(blocks) { @rows_within(@list_rows(blocks), size) } else { 0 }
}

simd fn Lines.classify(edit self, text: [u8], blocks: BlockCount) {
  require blocks * block_size <= text.size or blocks == 0

  var quote_count = 0
  for block in 0..blocks {
    bytes = load_at(text, block * block_size)
    quotes = mask_of(bytes, '"')
    @line_feeds[block + 1] = mask_of(bytes, '\n')
    @returns[block + 1] = mask_of(bytes, '\r')
    @commas[block + 1] = mask_of(bytes, ',')
    @quotes[block + 1] = quotes
    @carries[block + 1] = u64.wrap(-(quote_count & 1))
    quote_count += quotes.count_ones()
  }

  // Whatever follows is treated as line feeds, which may come after anything.
  for after in blocks + 1..blocks.round_up(group_size) + 2 {
    (@line_feeds[after], @returns[after], @quotes[after]) = (u64.max_value(), 0, 0)
  }
}

// Clears the line feeds and commas that are in quoted cells. Returns false if the text isn't CSV.
simd fn Lines.drop_quoted(edit self, blocks: BlockCount) -> Bool {
  var faults = [u64(0); group_size]
  for group in 0..blocks.ceil_div(group_size) {
    var unquoted = [u64(0); group_size]
    first = group * group_size + 1
    for lane in 0..group_size {
      at = first + lane
      unquoted[lane] = ~(running_parity(@quotes[at]) ^ @carries[at])
      ordinary = ~(@quotes[at] | @commas[at] | @line_feeds[at] | @returns[at])
      beside_quote = (@quotes[at] <<% 1)
        | (@quotes[at - 1] >> 63)
        | (@quotes[at] >> 1)
        | (@quotes[at + 1] <<% 63)
      before_line_feed = (@line_feeds[at] >> 1) | (@line_feeds[at + 1] <<% 63)
      faults[lane] |= unquoted[lane]
        & ((ordinary & beside_quote) | (@returns[at] & ~before_line_feed))
    }

    for lane in 0..group_size { @line_feeds[first + lane] &= unquoted[lane] }
    for lane in 0..group_size { @commas[first + lane] &= unquoted[lane] }
  }

  faults.all(fault => fault == 0)
}

simd fn Lines.list_rows(edit self, blocks: BlockCount) -> Size {
  var count: Size = 0, comma_count = 0
  for block in 0..blocks {
    if count >= max_rows { break }
    var ends = @line_feeds[block + 1], at = count + 1
    commas = @commas[block + 1]
    count += ends.count_ones()

    // The first pass is made even if no row ends here, which saves a branch that's hard to predict.
    loop {
      @starts[at] = u16(block * block_size + 1 + ends.trailing_zeros())
      @commas_before[at] = u16(comma_count + (commas & (ends ^ (ends -% 1))).count_ones())
      (ends, at) = (masks.clear_first_set_bit(ends), at + 1)
      if ends == 0 { break }
    }

    comma_count += commas.count_ones()
  }

  count
}

fn Lines.rows_within(self, found: Size, size: Size) -> RowCount {
  var count = min(found, max_rows)
  while @starts[count] > size { count -= 1 }
  count
}

inline fn block_count(text: [u8], size: Size) -> BlockCount {
  max(min(min(size.ceil_div(block_size), text.size / block_size - 1), max_blocks), 0)
}

pub inline fn load_at(text: [u8], start: Size) -> [u8; block_size] {
  block = text[start..start + block_size]
  var bytes = [u8(0); block_size]
  for k in 0..block_size { bytes[k] = block[k] }
  bytes
}

pub inline fn mask_of(bytes: [u8; block_size], wanted: u8) -> u64 {
  masks.bitmask_x64(k => bytes[k] == wanted)
}

// Each bit of the result says whether an odd number of the bits up to that one are set.
inline fn running_parity(mask: u64) -> u64 {
  var parity = mask ^ (mask <<% 1)
  parity ^= parity <<% 2
  parity ^= parity <<% 4
  parity ^= parity <<% 8
  parity ^= parity <<% 16
  parity ^ (parity <<% 32)
}
