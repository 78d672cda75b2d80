// Reads a chunk of a mailing into flat lists, which are used again for the next chunk. A line
// that's written in the usual way is read with vectors, and any other is left to the plain reader.
import masks
import ./envelopes { Insert }
import ./heights { Detail, Heights, margin }
import ./statements { Height, Mistake, Statement }

// Whole lines, in text[start..end]. The last has a line feed too, and `position` is where the first
// is in the mailing.
pub data Chunk { text: [u8], start: Size, end: Size, position: Size }
  where margin <= start <= end <= text.size - margin

// Where a statement's parts are in its scan. Its line is text[start..], up to a line feed, and
// `start` is past any byte-order mark.
pub data Line {
  start: Size,
  id_start: Size,
  id_end: Size,
  tag_set: Size,
  first_row: Size,
  end_row: Size,
}

// A chunk's statements. The sets of tags are sorted, and keep their numbers in later scans.
pub data Scan { chunk: Chunk, lines: [Line], rows: [u16], tag_sets: [List<Size>] }

pub inline fn Scan.id(self, line: Line) -> [u8] { @chunk.text[line.id_start..line.id_end] }

// A statement is known by where its line starts in the mailing.
pub inline fn Scan.position(self, line: Line) -> Size { @chunk.position_of(line.start) }

inline fn Chunk.position_of(self, at: Size) -> Size { @position + (at - @start) }

pub fn Scan.statement(self, line: Line, inserts: [Insert]) -> Statement {
  (text, _) = @chunk.text[line.start..].cut('\n')
  var scratch = List<Height>()
  parsed = statements.parse_line(text, inserts, edit scratch) catch _ { none }
  parsed else panic("the line was read as a statement")
}

// The position is that of the line.
pub data BadChunk { position: Size, mistake: Mistake }

// The text between an id and its first section, with zeros after it, and the set that it names.
data Spelling { text: [u8; 64], tag_set: Size }

const slot_bits = 14

// Spellings are forgotten when there are this many, since tags can be written in any order.
const max_spellings = 4096

pub type Scanner {
  inserts: List<Insert>,
  tag_sets: List<List<Size>> = [],
  tag_set_numbers: Map<List<Size>, Size> = Map(),
  spellings: List<Spelling> = [],
  slots: List<u16> = List.filled(1 << slot_bits, 0),  // This has a likely spelling for each hash.
  heights: Heights,
  lines: List<Line> = [],
  scratch: List<Height> = [],
}

pub fn Scanner.new(inserts: [Insert], detail: Detail) -> Scanner {
  Scanner { inserts, heights: Heights(detail) }
}

fn Scanner.tag_set(edit self, take tags: List<Size>) -> Size {
  tags.sort()
  tags.dedup()
  if @tag_set_numbers.get(tags) is some(known) { return known }
  @tag_set_numbers[tags] = @tag_sets.size
  @tag_sets.push(tags)
  @tag_sets.size - 1
}

inline fn load(text: [u8], at: Size) -> [u8; 64] {
  window = text[at..at + 64]
  var bytes = [u8(0); 64]
  for k in 0..64 { bytes[k] = window[k] }
  bytes
}

inline fn slot_of(text: [u8; 64]) -> Int {
  var hash: u64 = 0
  for word in 0..8 { hash +%= text.load_le64(8 * word).rotate_left(7 * word) }
  Int((hash *% 0x9e37_79b9_7f4a_7c15) >> (64 - slot_bits))
}

spec fn is_clean_id(text: [u8], start: Int, end: Int, inserts: [Insert]) -> Bool {
  0 <= start <= end <= text.size and not statements.ends_with_tag(text[start..end], inserts)
}

spec fn Scanner.has_clean_ids(self, text: [u8]) -> Bool {
  every line in @lines { is_clean_id(text, line.id_start, line.id_end, @inserts) }
}

// Returns where the id ends and the sections begin, and what's from one to the other. That includes
// the |, so that zeros in the line can't pass for those after it. Returns none unless the line
// starts with a good id in ASCII, and each part fits in a vector.
inline fn usual_head(text: [u8], start: Size, inserts: [Insert]) -> (Size, Size, [u8; 64])? {
  claim if result is some((id_end, _, _)) { is_clean_id(text, start, id_end, inserts) }

  opening = load(text, start)
  id_size = masks.first_set_bit(
    masks.bitmask_x64(k => opening[k] -% '!' > '~' - '!')
      | masks.bitmask_x64(k => opening[k] == '|')
  )
  first = text[start]
  if id_size == 0 or id_size == 64 or first == '+' or (first == '#' and id_size == 1) {
    return none
  }

  has_plus = masks.first_set_bit(masks.bitmask_x64(k => opening[k] == '+')) < id_size
  if has_plus and statements.has_joined_tag(text[start..start + id_size], inserts) { return none }

  var tags = load(text, start + id_size)
  bars = masks.bitmask_x64(k => tags[k] == '|')
  if bars == 0 { return none }
  kept = bars ^ (bars - 1)
  for k in 0..64 {
    tags[k] = if (kept >> k) & 1 != 0 { tags[k] } else { 0 }
  }

  (start + id_size, start + id_size + masks.first_set_bit(bars), tags)
}

fn Scanner.learn_spelling(edit self, text: [u8; 64], tag_set: Size) {
  if @spellings.size == max_spellings { @spellings.clear() }
  @slots[slot_of(text)] = u16(@spellings.size)
  @spellings.push(Spelling { text, tag_set })
}

// Reads a line whose tags have been seen before, or returns none.
inline fn Scanner.usual_line(self, text: [u8], start: Size, end: Size) -> Line? {
  (id_end, bar, tags) = try usual_head(text, start, @inserts)
  known = try @spellings.get(@slots[slot_of(tags)])
  if masks.bitmask_x64(k => tags[k] != known.text[k]) != 0 { return none }
  (first_row, end_row) = try @heights.usual_rows(text, bar, end)
  Line { start, id_start: start, id_end, tag_set: known.tag_set, first_row, end_row }
}

simd fn Scanner.read_other_line(edit self, text: [u8], from: Size, end: Size) {
  claim @inserts == old @inserts
  claim if (old self).has_clean_ids(text) { @has_clean_ids(text) }

  line = statements.without_mark(text[from..end])
  start = end - line.size
  head = statements.parse_head(line, @inserts) else return
  (id_start, bar) = (start + head.id_start, start + head.end)
  id_end = id_start + head.id.size
  tag_set = @tag_set(head.tags)
  if usual_head(text, start, @inserts) is some(usual) and usual.0 == id_end and usual.1 == bar {
    @learn_spelling(usual.2, tag_set)
  }

  (first_row, end_row) = @heights.usual_rows(text, bar, end)
    else @heights.add(statements.parse_sections(line, bar - start, edit @scratch))
  @lines.push(Line { start, id_start, id_end, tag_set, first_row, end_row })
}

pub simd fn Scanner.read(edit self, chunk: Chunk) {
  // Whichever way a line is read, no tag is taken for the end of its id.
  claim @inserts == old @inserts and (fails or @has_clean_ids(chunk.text))

  @lines.clear()
  @heights.read(chunk.text, chunk.start, chunk.end)
  var start = chunk.start
  for index in 0..@heights.line_count {
    end = @heights.line_ends[index]
    if @usual_line(chunk.text, start, end) is some(line) {
      @lines.push(line)
    } else {
      @read_other_line(chunk.text, start, end) catch mistake {
        fail BadChunk { position: chunk.position_of(start), mistake }
      }
    }

    start = end + 1
  }
}

// Returns what was found in the chunk that was read last.
pub fn Scanner.scan(self, chunk: Chunk) -> Scan {
  Scan { chunk, lines: @lines, rows: @heights.rows, tag_sets: @tag_sets }
}
