// Reads a chunk of a mailing into flat lists, which are used again for the next chunk.
import ./statements { Height, Mistake, Statement }

// A row is its height, with this bit set on a heading or a total. No more is needed, since a marked
// row is a total just if a heading or the statement's end comes next.
pub const mark: u16 = 0x8000

claim statements.max_height < mark

// Whole lines, in text[start..end]. The last has a line feed too, and `position` is where the first
// is in the mailing.
pub data Chunk { text: [u8], start: Size, end: Size, position: Size }

// Where a statement's parts are in its scan. Its line is text[start..], up to a line feed.
pub data Line {
  start: Size,
  id_start: Size,
  id_end: Size,
  tag_set: Size,
  first_row: Size,
  end_row: Size,
}

// A chunk's statements. The sets of tags are sorted, and keep their numbers in later scans.
pub data Scan { chunk: Chunk, lines: [Line], rows: [u16], tag_sets: [List<Size>] }

pub inline fn Scan.id(self, line: Line) -> [u8] { @chunk.text[line.id_start..line.id_end] }

// A statement is known by where its line starts in the mailing.
pub inline fn Scan.position(self, line: Line) -> Size { @chunk.position_of(line.start) }

inline fn Chunk.position_of(self, at: Size) -> Size { @position + (at - @start) }

pub fn Scan.statement(self, line: Line, insert_names: [Text]) -> Statement {
  (text, _) = @chunk.text[line.start..].cut('\n')
  var scratch = List<Height>()
  parsed = statements.parse_line(text, insert_names, edit scratch) catch _ { none }
  parsed else panic("the line was read as a statement")
}

// The position is that of the line.
pub data BadChunk { position: Size, mistake: Mistake }

pub type Scanner {
  insert_names: List<Text>,
  tag_sets: List<List<Size>> = [],
  tag_set_numbers: Map<List<Size>, Size> = Map(),
  lines: List<Line> = [],
  rows: List<u16> = [],
  scratch: List<Height> = [],
}

pub fn Scanner.new(insert_names: [Text]) -> Scanner { Scanner { insert_names } }

fn Scanner.tag_set(edit self, tags: [Size]) -> Size {
  var distinct = tags.sorted()
  distinct.dedup()
  if @tag_set_numbers.get(distinct) is some(known) { return known }
  @tag_set_numbers[distinct] = @tag_sets.size
  @tag_sets.push(distinct)
  @tag_sets.size - 1
}

fn Scanner.add_rows(edit self, statement: Statement) {
  for section in statement.sections {
    @rows.push(section.heading | mark)
    for entry in section.entries { @rows.push(entry) }
    if section.total is some(total) { @rows.push(total | mark) }
  }
}

fn Scanner.read_plainly(edit self, chunk: Chunk, start: Size, end: Size) {
  line = chunk.text[start..end]
  parsed = statements.parse_line(line, @insert_names, edit @scratch) catch mistake {
    fail BadChunk { position: chunk.position_of(start), mistake }
  }

  statement = parsed else return
  first_row = @rows.size
  @add_rows(statement)
  id_start = end - line.trim_start().size
  id_end = id_start + statement.id.size
  tag_set = @tag_set(statement.tags)
  @lines.push(Line { start, id_start, id_end, tag_set, first_row, end_row: @rows.size })
}

pub fn Scanner.read(edit self, chunk: Chunk) {
  @lines.clear()
  @rows.clear()
  var start = chunk.start
  while start < chunk.end {
    end = start + chunk.text[start..].find_or_end('\n')
    @read_plainly(chunk, start, end)
    start = end + 1
  }
}

// Returns what was found in the chunk that was read last.
pub fn Scanner.scan(self, chunk: Chunk) -> Scan {
  Scan { chunk, lines: @lines, rows: @rows, tag_sets: @tag_sets }
}
