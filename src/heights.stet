// Reads all the numbers in a chunk with vectors, without regard to its lines. It also notes each
// byte that's out of place in sections that are written in the usual way:
//
//     | 90: 45 45 80 = 60 | 70: 420
//
// That's with single spaces, and with up to four digits and no zero in front. Ids and tags give
// stray numbers and odd bytes, which are never looked at.
import masks
import ./galley { marked_rows }
import ./statements { Section }

// A row is its height, with this bit set on a heading or a total. No more is needed, since a marked
// row is a total just if a heading or the statement's end comes next.
pub const mark: u16 = 0x8000

claim statements.max_height < mark

// A block is loaded with the bytes just before it. No rule looks back further, so nothing is
// carried from one block to the next.
const context = 8
const block_bytes = 64 - context

// A block has at most one number for each pair of bytes, so `numbers` has a bit for each pair.
data Block { odd_before: Size = 0, rows_before: Size = 0, odd: u64 = 0, numbers: u64 = 0 }

// `rows` goes on for at least this many past the last statement's.
pub const spare_rows = 128

// With `checks_only`, every line is still checked, but a usual one is given no rows.
pub type Detail = rows | checks_only

// The lists only grow, and their counts say how much of them is in use.
pub type Heights {
  detail: Detail,
  pub readonly rows: List<u16> = [],
  row_count: Size = 0,
  pub readonly line_ends: List<Size> = [],
  pub readonly line_count: Size = 0,
  blocks: List<Block> = [],
  start: Size = 0,
}

pub fn Heights.new(detail: Detail) -> Heights { Heights { detail } }

// For each choice among eight rows, the shuffle of bytes that moves those rows to the front.
const packings: [[u8; 16]; 256] = all_packings()

fn all_packings() -> [[u8; 16]; 256] {
  var all = [[u8(0); 16]; 256]
  for chosen in 0..256 {
    var count = 0
    for byte in 0..16 {
      if (chosen >> (byte / 2)) & 1 == 0 { continue }
      all[chosen][count] = u8(byte)
      count += 1
    }
  }

  all
}

inline fn bytes_equal(bytes: [u8; 64], wanted: u8) -> u64 {
  masks.bitmask_x64(k => bytes[k] == wanted)
}

// Each stage takes a strip of blocks at a time, so that the rules can be applied with vectors too.
const strip_blocks = 16

// Vectors are loaded from up to this far outside the text. What's there doesn't matter.
pub const margin = strip_blocks * block_bytes + context

// For each block in a strip, a bit for each of its bytes.
type Bits = [u64; strip_blocks]

const no_bits: Bits = [0; strip_blocks]

// These include a block's context.
data Classes {
  digit: Bits = no_bits,
  zero: Bits = no_bits,
  space: Bits = no_bits,
  bar: Bits = no_bits,
  colon: Bits = no_bits,
  equals: Bits = no_bits,
  line_feed: Bits = no_bits,
}

inline fn Classes.classify(edit self, block: Size, window: [u8]) {
  require block < strip_blocks, window.size >= 64

  var bytes = [u8(0); 64]
  for k in 0..64 { bytes[k] = window[k] }
  @digit[block] = masks.bitmask_x64(k => bytes[k] -% '0' <= 9)
  @zero[block] = bytes_equal(bytes, '0')
  @space[block] = bytes_equal(bytes, ' ')
  @bar[block] = bytes_equal(bytes, '|')
  @colon[block] = bytes_equal(bytes, ':')
  @equals[block] = bytes_equal(bytes, '=')
  @line_feed[block] = bytes_equal(bytes, '\n')
}

// These leave the context out. A number is found at the byte after its last digit.
data Findings {
  ones: Bits = no_bits,  // These four have the numbers with a digit in that place.
  tens: Bits = no_bits,
  hundreds: Bits = no_bits,
  thousands: Bits = no_bits,
  marked: Bits = no_bits,
  odd: Bits = no_bits,
}

inline fn Findings.apply_rules(edit self, classes: Classes) {
  for block in 0..strip_blocks {
    (digit, zero, space) = (classes.digit[block], classes.zero[block], classes.space[block])
    (bar, colon, equals) = (classes.bar[block], classes.colon[block], classes.equals[block])

    // Adding a bit at a number's first digit carries it to the byte after the last.
    heading = ((bar <<% 2) +% digit) & ~digit
    total = ((equals <<% 2) +% digit) & ~digit

    after_one = digit <<% 1
    after_two = after_one & (digit <<% 2)
    after_three = after_two & (digit <<% 3)
    after_four = after_three & (digit <<% 4)
    @ones[block] = (after_one & ~digit) >> context
    @tens[block] = (after_two & ~digit) >> context
    @hundreds[block] = (after_three & ~digit) >> context
    @thousands[block] = (after_four & ~digit) >> context
    @marked[block] = ((heading | total) & after_one) >> context

    sign = bar | equals
    stray = ~(digit | space | colon | (sign & (space <<% 1)))
    badly_spaced = (((sign | colon) <<% 1) & ~space) | ((space <<% 1) & space)
    bad_number = ((sign <<% 2) & ~digit) | ((space <<% 1) & zero) | (after_four & digit)
    bad_heading = (heading ^ colon) | ((colon <<% 2) & bar)
    after_total = ((total & space) <<% 1) & ~bar
    @odd[block] = (stray | badly_spaced | bad_number | bad_heading | after_total) >> context
  }
}

// Returns the row that's found in each pair of a block's bytes, or 0.
inline fn Findings.rows_by_pair(self, block: Size, window: [u8]) -> [u16; 32] {
  require block < strip_blocks, window.size >= context + 64

  ones = digits_at(window[context - 1..], @ones[block])
  tens = digits_at(window[context - 2..], @tens[block])
  hundreds = digits_at(window[context - 3..], @hundreds[block])
  thousands = digits_at(window[context - 4..], @thousands[block])
  marked = @marked[block]
  var marks = [u8(0); 64]
  for k in 0..64 {
    marks[k] = if (marked >> k) & 1 != 0 { 0x80 } else { 0 }
  }

  // One byte of each pair is 0, and multiplying by 0x0101 puts the other in the high half.
  var rows = [u16(0); 32]
  for k in 0..32 {
    low = ones.load_le16(2 * k) *% 0x0101 +% tens.load_le16(2 * k) *% 0x0a0a
    high = hundreds.load_le16(2 * k) *% 0x0101 +% thousands.load_le16(2 * k) *% 0x0a0a
    rows[k] = ((low >> 8) +% (high >> 8) *% 100) | ((marks.load_le16(2 * k) *% 0x0101) & mark)
  }

  rows
}

inline fn digits_at(text: [u8], chosen: u64) -> [u8; 64] {
  require text.size >= 64

  var digits = [u8(0); 64]
  for k in 0..64 { digits[k] = text[k] -% '0' }
  for k in 0..64 {
    digits[k] = if (chosen >> k) & 1 != 0 { digits[k] } else { 0 }
  }

  digits
}

// Writes the chosen rows side by side, and anything after them.
inline fn pack(rows: [u16; 32], chosen: u32, edit out: [u16]) {
  require out.size == 32

  for part in 0..4 {
    order = packings[Int((chosen >> (8 * part)) & 0xff)]
    var eight = [u8(0); 16], packed = [u8(0); 16]
    for k in 0..8 { eight.store_le16(2 * k, rows[8 * part + k]) }
    for k in 0..16 { packed[k] = eight[Int(order[k] & 15)] }
    before = (chosen & ((u32(1) << (8 * part)) - 1)).count_ones()
    for k in 0..8 { out[before + k] = packed.load_le16(2 * k) }
  }
}

pub simd fn Heights.read(edit self, text: [u8], start: Size, end: Size) {
  require context <= start <= end <= text.size - margin

  block_count = (end - start).ceil_div(block_bytes)
  @blocks.grow_to(block_count, Block {})
  @rows.grow_to(block_count * block_bytes / 2 + spare_rows, 0)
  var row_count: Size = 0, line_count: Size = 0, odd_count: Size = 0
  var classes = Classes {}, findings = Findings {}
  var spread = [[u16(0); 32]; strip_blocks], found = [u32(0); strip_blocks]
  for first in 0..block_count by strip_blocks {
    count = min(strip_blocks, block_count - first)
    strip_start = start + first * block_bytes
    strip = text[strip_start - context..strip_start + margin]
    for block in 0..count { classes.classify(block, strip[block * block_bytes..]) }
    findings.apply_rules(classes)

    edit blocks = @blocks[first..first + count]
    for block in 0..count {
      (blocks[block].odd_before, blocks[block].odd) = (odd_count, findings.odd[block])
      odd_count += findings.odd[block].count_ones()
    }

    if @detail is :rows {
      for block in 0..count {
        spread[block] = findings.rows_by_pair(block, strip[block * block_bytes..])
      }

      for block in 0..count { found[block] = masks.bitmask_x32(k => spread[block][k] != 0) }
      for block in 0..count {
        (blocks[block].rows_before, blocks[block].numbers) = (row_count, found[block])
        pack(spread[block], found[block], edit @rows[row_count..row_count + 32])
        row_count += found[block].count_ones()
      }
    }

    @line_ends.grow_to(line_count + strip_blocks * block_bytes, 0)
    for block in 0..count {
      // Most blocks end one line or none, and this takes the same branches for both.
      var left = classes.line_feed[block] >> context
      loop {
        @line_ends[line_count] = strip_start + block * block_bytes + masks.first_set_bit(left)
        line_count += Int(left != 0)
        left = masks.clear_first_set_bit(left)
        if left == 0 { break }
      }
    }
  }

  while line_count > 0 and @line_ends[line_count - 1] >= end { line_count -= 1 }
  (@start, @row_count, @line_count) = (start, row_count, line_count)
}

// Returns the number of rows and of odd bytes, up to and including this byte.
inline fn Heights.counts_through(self, at: Size) -> (Size, Size) {
  offset = u64(at - @start)
  block = @blocks[Int(offset / block_bytes)]
  byte = Int(offset % block_bytes)
  (
    block.rows_before + (block.numbers <<% (63 - byte / 2)).count_ones(),
    block.odd_before + (block.odd <<% (63 - byte)).count_ones(),
  )
}

// Returns where the rows are for the sections from `bar` up to a line feed, unless there's anything
// unusual about them.
pub inline fn Heights.usual_rows(self, text: [u8], bar: Size, line_end: Size) -> (Size, Size)? {
  // The line has to end with a number, and that can't be a heading's.
  end = line_end - Int(text[line_end - 1] == '\r')
  closing = text[end - 16..end]
  if text[bar] != '|' or not closing[15].is_digit() { return none }
  if masks.bitmask_x16(k => closing[k] == '|') >> (16 - "| 9999".size) != 0 { return none }

  (first_row, odd_before) = @counts_through(bar)
  (end_row, odd_after) = @counts_through(end)
  if odd_after == odd_before + 1 { (first_row, end_row) } else { none }  // That's the line's end.
}

// Adds the rows of sections that the plain reader has read, and returns where they are.
pub fn Heights.add(edit self, sections: [Section]) -> (Size, Size) {
  require @row_count <= @rows.size

  // They're in the form that the paginators' proofs take them in.
  claim result.0 <= result.1 <= @rows.size
    and @rows[result.0..result.1] == sections.flat_map(section => marked_rows(section))

  first_row = @row_count
  for section in sections {
    end = @row_count + 1 + section.entries.size + Int(section.total is not none)
    @rows.grow_to(end + spare_rows, 0)
    write_section(edit @rows[@row_count..end], section)
    @row_count = end
  }

  (first_row, @row_count)
}

inline fn write_section(edit rows: [u16], section: Section) {
  require rows.size == 1 + section.entries.size + Int(section.total is not none)
  claim rows == marked_rows(section)

  rows[0] = section.heading | mark
  for at, entry in section.entries { rows[1 + at] = entry }
  if section.total is some(total) { rows[rows.size - 1] = total | mark }
}
