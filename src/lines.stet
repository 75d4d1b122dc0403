// Finds where a batch of rows start, from a bit mask for each block of 64 bytes.
import masks
import ./dittos

pub const block_size = 64
const group_size = 8  // A vector holds the masks of this many blocks.
const group_bytes = group_size * block_size
const max_groups = 32
const max_blocks = max_groups * group_size

pub const max_rows = 2 * max_blocks

// Rows that end this near the end of the text may not be found.
pub const margin = group_bytes + block_size

pub type RowCount = Int where 0 <= it <= max_rows
type GroupCount = Int where 0 <= it <= max_groups

// The first row may start inside the first block, so that blocks needn't straddle cache lines.
pub type Skew = Int where 0 <= it < block_size

// There's a spare group at each end, so that every block has two neighbors.
const first_mask = group_size
const mask_count = max_blocks + 2 * group_size
type Masks = [u64; mask_count]

type PairSize = Int where 0 <= it <= 2

// A crowded block can take the count past `max_rows`.
const room = max_rows + block_size

// Its size is a multiple of a cache line's, as is each field's.
pub type Lines {
  // Two numbers of 16 bits for each row: where it starts, and how many separators are before that.
  entries: [u8; 4 * room] = [0; 4 * room],
  line_feeds: Masks = [0; mask_count],
  returns: Masks = [0; mask_count],
  commas: Masks = [0; mask_count],
  quotes: Masks = [0; mask_count],
  // For each block, the entries of its first two rows, with just its own separators.
  pairs: [u64; max_blocks] = [0; max_blocks],
  comma_counts: [u64; max_blocks] = [0; max_blocks],
  row_counts: [PairSize; max_blocks] = [0; max_blocks],
}

pub fn Lines.new() -> Lines { Lines {} }

// A row ends where the next starts.
pub inline fn Lines.start(self, row: RowCount) -> u16 { @entries.load_le16(4 * row) }

pub inline fn Lines.size_of(self, row: Size) -> u32 {
  (@entries.load_le32(4 * row + 4) -% @entries.load_le32(4 * row)) & 0xffff
}

// This is known only after `follow_quotes`.
pub inline fn Lines.comma_count(self, row: Size) -> u32 {
  (@entries.load_le32(4 * row + 4) >> 16) -% (@entries.load_le32(4 * row) >> 16)
}

// Takes every line feed for the end of a row. Returns how many rows it found from `start` to `end`,
// and leaves at least a block of `text` after them.
pub simd fn Lines.split(edit self, text: [u8], start: Skew, end: Size) -> RowCount {
  groups = group_count(text, end)
  for group in 0..groups { mark(edit @line_feeds, group, load_group(text, group), '\n') }
  @list_rows(groups, start, end)
}

// Like `split`, but passes over quoted cells, and counts the separators. It finds no rows if the
// text has a misplaced quote or carriage return, or if a ditto mark is among them.
pub fn Lines.follow_quotes(edit self, text: [u8], start: Skew, end: Size) -> RowCount {
  groups = group_count(text, end)
  @classify(text, groups)

  // What's before the start counts as commas and what's after the end as line feeds, since those
  // may be beside anything.
  (before, after) = ((u64(1) << start) - 1, first_mask + groups * group_size)
  @commas[first_mask] |= before
  @quotes[first_mask] &= ~before
  @returns[first_mask] &= ~before
  (@line_feeds[after], @quotes[after]) = (u64.max_value(), 0)

  quoting = @drop_quoted(groups)
  count = @list_rows(if quoting.is_csv { groups } else { 0 }, start, end)
  has_ditto = quoting.may_have_ditto and dittos.find(text[start..@start(count)]) is not none
  if has_ditto { @list_rows(0, start, end) } else { count }
}

simd fn Lines.classify(edit self, text: [u8], groups: GroupCount) {
  // Most files have no carriage returns, and making sure of that costs less than a fourth mask.
  var nearest = [u8(255); block_size]
  for group in 0..groups {
    blocks = load_group(text, group)
    mark(edit @line_feeds, group, blocks, '\n')
    mark(edit @commas, group, blocks, ',')
    mark(edit @quotes, group, blocks, '"')
    for block in 0..group_size {
      for k in 0..block_size { nearest[k] = min(nearest[k], blocks[block][k] ^ '\r') }
    }
  }

  if mask_of(nearest, 0) == 0 {
    @returns.fill(0)
  } else {
    for group in 0..groups { mark(edit @returns, group, load_group(text, group), '\r') }
  }
}

const lane_bits: [u64; group_size] = [1, 2, 4, 8, 16, 32, 64, 128]

data Quoting {
  is_csv: Bool,          // No quote or carriage return is misplaced.
  may_have_ditto: Bool,  // Some quote is followed by a quoted comma or line ending.
}

// Clears the line feeds and commas that are in quoted cells.
simd fn Lines.drop_quoted(edit self, groups: GroupCount) -> Quoting {
  var faults = [u64(0); group_size], suspects = [u64(0); group_size], carry: u64 = 0
  for group in 0..groups {
    first = first_mask + group * group_size
    var quoted = [u64(0); group_size], flips: u8 = 0
    for k in 0..group_size { quoted[k] = running_parity(@quotes[first + k]) }
    for k in 0..group_size {
      flips |= if quoted[k] >> 63 != 0 { u8(1) << k } else { 0 }
    }

    // Bit k says whether block k starts in a quoted cell.
    var opens = (u64(flips) << 1) | carry
    opens ^= opens <<% 1
    opens ^= opens <<% 2
    opens ^= opens <<% 4
    opens ^= opens <<% 8
    carry = (opens >> group_size) & 1

    for k in 0..group_size {
      quoted[k] = if opens & lane_bits[k] != 0 { ~quoted[k] } else { quoted[k] }
      at = first + k
      cell_ends = @commas[at] | @line_feeds[at] | @returns[at]
      ordinary = ~(@quotes[at] | cell_ends)
      after_quote = (@quotes[at] <<% 1) | (@quotes[at - 1] >> 63)
      before_quote = (@quotes[at] >> 1) | (@quotes[at + 1] <<% 63)
      before_line_feed = (@line_feeds[at] >> 1) | (@line_feeds[at + 1] <<% 63)
      misplaced = (ordinary & (after_quote | before_quote)) | (@returns[at] & ~before_line_feed)
      faults[k] |= misplaced & ~quoted[k]
      suspects[k] |= cell_ends & after_quote & quoted[k]
    }

    for k in 0..group_size { @line_feeds[first + k] &= ~quoted[k] }
    for k in 0..group_size { @commas[first + k] &= ~quoted[k] }
  }

  Quoting { is_csv: is_all_zero(faults), may_have_ditto: not is_all_zero(suspects) }
}

fn Lines.list_rows(edit self, groups: GroupCount, start: Skew, end: Size) -> RowCount {
  before = (u64(1) << start) - 1
  @line_feeds[first_mask] &= ~before
  @commas[first_mask] &= ~before
  @entries.store_le32(0, u32(start))
  var count = if @make_pairs(groups) { @list_pairs(groups) } else { @list_crowded(groups) }
  while count > 0 and @start(count) > end { count -= 1 }

  // Empty rows follow, for the sake of code that takes a whole vector of them.
  last = @entries.load_le32(4 * count)
  for spare in 1..=group_size { @entries.store_le32(4 * (count + spare), last) }
  count
}

// Returns false if more than two rows end in some block.
simd fn Lines.make_pairs(edit self, groups: GroupCount) -> Bool {
  var others = [u64(0); group_size]
  var places: [u64; group_size] = [1, 65, 129, 193, 257, 321, 385, 449]
  for group in 0..groups {
    first = group * group_size
    var pairs = [u64(0); group_size]
    var comma_counts = [u64(0); group_size]
    var row_counts = [u64(0); group_size]
    for k in 0..group_size {
      (ends, commas) = (@line_feeds[first_mask + first + k], @commas[first_mask + first + k])
      later = ends & (ends -% 1)
      others[k] |= later & (later -% 1)
      pairs[k] = entry(ends, commas, places[k]) | (entry(later, commas, places[k]) << 32)
      comma_counts[k] = (u64(commas.count_ones()) << 16) | (u64(commas.count_ones()) << 48)
      row_counts[k] = u64(ends.count_ones())
      places[k] = places[k] + group_size * block_size
    }

    for k in 0..group_size { @pairs[first + k] = pairs[k] }
    for k in 0..group_size { @comma_counts[first + k] = comma_counts[k] }
    for k in 0..group_size { @row_counts[first + k] = PairSize(min(row_counts[k], 2)) }
  }

  is_all_zero(others)
}

// The entry for the row that follows the first of `ends`. `place` is one past the block's start.
inline fn entry(ends: u64, commas: u64, place: u64) -> u64 {
  before = ~ends & (ends -% 1)
  (place + u64(before.count_ones())) | (u64((commas & before).count_ones()) << 16)
}

// Stores both of a block's entries and keeps those that are real, which needs no branch.
simd fn Lines.list_pairs(edit self, groups: GroupCount) -> RowCount {
  var count = 0, commas_before: u64 = 0
  for block in 0..groups * group_size {
    // So the store below needs no guard.
    invariant 0 <= count <= 2 * block

    @entries.store_le64(4 * count + 4, @pairs[block] + commas_before)
    count += @row_counts[block]
    commas_before += @comma_counts[block]
  }

  count
}

simd fn Lines.list_crowded(edit self, groups: GroupCount) -> RowCount {
  var count: Size = 0, commas_before: u64 = 0
  for block in 0..groups * group_size {
    if count >= max_rows { break }
    var ends = @line_feeds[first_mask + block]
    commas = @commas[first_mask + block]
    while ends != 0 {
      count += 1
      found = entry(ends, commas, u64(block * block_size + 1)) + (commas_before << 16)
      @entries.store_le32(4 * count, u32(found))
      ends = masks.clear_first_set_bit(ends)
    }

    commas_before += u64(commas.count_ones())
  }

  min(count, max_rows)
}

inline fn group_count(text: [u8], end: Size) -> GroupCount {
  min(end.ceil_div(group_bytes), (text.size - block_size) / group_bytes).clamp(0, max_groups)
}

type Group = [[u8; block_size]; group_size]

inline fn load_group(text: [u8], group: GroupCount) -> Group {
  bytes = text[group * group_bytes..][..group_bytes]
  var blocks = [[u8(0); block_size]; group_size]
  for block in 0..group_size { blocks[block] = load_at(bytes, block * block_size) }
  blocks
}

inline fn mark(edit found: Masks, group: GroupCount, blocks: Group, wanted: u8) {
  for block in 0..group_size {
    found[first_mask + group * group_size + block] = mask_of(blocks[block], wanted)
  }
}

pub inline fn load_at(text: [u8], start: Size) -> [u8; block_size] {
  require start <= text.size - block_size

  var bytes = [u8(0); block_size]
  for k in 0..block_size { bytes[k] = text[start + k] }
  bytes
}

pub inline fn mask_of(bytes: [u8; block_size], wanted: u8) -> u64 {
  masks.bitmask_x64(k => bytes[k] == wanted)
}

inline fn is_all_zero(row: [u64; group_size]) -> Bool {
  var bits: u64 = 0
  for k in 0..group_size { bits |= row[k] }
  bits == 0
}

// Each bit of the result says whether an odd number of the bits up to that one are set.
inline fn running_parity(mask: u64) -> u64 {
  var parity = mask ^ (mask <<% 1)
  parity ^= parity <<% 2
  parity ^= parity <<% 4
  parity ^= parity <<% 8
  parity ^= parity <<% 16
  parity ^ (parity <<% 32)
}
