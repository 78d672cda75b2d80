// Takes a mailing through all the cores, a chunk at a time, so that it's never in memory whole.
part proofs/mailing

import cores
import io
import ./envelopes { Insert }
import ./heights { Detail, margin }
import ./scanner { BadChunk, Chunk, Scan, Scanner }
import ./statements { BadLine, Mistake, NoStatements, Statement }

// A chunk and its rows stay in the second-level cache.
const usual_chunk_bytes = 1 << 17

// This much is read past a chunk's share of the mailing, in the hope of finishing its last line.
const overrun_bytes = 1024

pub type ChunkBytes = Size where it > 0

type Source = file(io.File, io.Stat) | memory(List<u8>)

pub type Mailing { source: Source, pub readonly size: Size, chunk_bytes: ChunkBytes }

pub fn Mailing.in_file(take file: io.File, stat: io.Stat) -> Mailing {
  Mailing { source: :file(file, stat), size: stat.size, chunk_bytes: usual_chunk_bytes }
}

pub fn Mailing.in_memory(
  take text: List<u8>,
  chunk_bytes: ChunkBytes = usual_chunk_bytes,
) -> Mailing {
  Mailing { size: text.size, source: :memory(text), chunk_bytes }
}

// Says that this is the mailing's text. For a file, that means that every read has agreed with it.
spec fn Mailing.holds(self, text: [u8]) -> Bool {
  text.size == @size and match @source {
    :memory(held) => held == text
    :file(file, _) => io.holds(file.name, text)
  }
}

// Past the end of the text is the line feed that `Buffer.read_more` supplies.
spec fn byte_at(text: [u8], position: Int) -> u8 { text.get(position) else '\n' }

// Where the first line starts that isn't before this position.
spec fn line_start(text: [u8], position: Int) -> Int {
  decreases text.size + 1 - position

  if position <= 0 { return 0 }
  if byte_at(text, position - 1) == '\n' { position } else { line_start(text, position + 1) }
}

fn Mailing.read_into(self, position: Size, edit buffer: [u8]) {
  claim never uses files except [files.read]
  claim every text: List<u8> {
    if succeeds and @holds(text) {
      every at, byte in buffer { byte == byte_at(text, position + at) }
    }
  }

  match @source {
    :memory(text) => buffer.copy_from(text[position..position + buffer.size])
    :file(file, _) => if file.read_at(position, edit buffer) < buffer.size {
      fail file.error(:changed)
    }
  }
}

// A command may read the file several times, and its figures have to be about one mailing.
fn Mailing.fail_if_changed(self) {
  if @source is :file(file, stat) and file.stat() != stat { fail file.error(:changed) }
}

// Holds part of a mailing, in bytes[margin..end].
type Buffer {
  bytes: List<u8> = List.filled(margin, 0),
  end: Size = margin,
  next_position: Size = 0,
}

// Says that bytes[start..end] are those of the text from this position on.
spec fn Buffer.shows(self, start: Int, end: Int, text: [u8], position: Int) -> Bool {
  0 <= start <= end <= @bytes.size
    and every at in start..end { @bytes[at] == byte_at(text, position + at - start) }
}

// Adds up to `most` bytes, or a line feed if the mailing has ended. A mailing that lacks its last
// one will be refused, but a bad line before that is reported first. So the last chunk still has to
// be scanned, and the scanner only takes whole lines.
fn Buffer.read_more(edit self, mailing: Mailing, most: Size) {
  spec read_count = min(most, mailing.size - old @next_position)
  claim never uses files except [files.read]
  claim if succeeds {
    @next_position == old @next_position + read_count
      and @end == old @end + max(read_count, 1)
      and @end <= @bytes.size
      and every at in 0..min(old @end, old @bytes.size) { @bytes[at] == (old @bytes)[at] }
  }

  claim every text: List<u8> {
    if succeeds and mailing.holds(text) and most > 0 {
      @shows(old @end, @end, text, old @next_position)
    }
  }

  count = min(most, mailing.size - @next_position)
  start = @end
  @end += max(count, 1)
  @bytes.grow_to(@end + margin, 0)
  @bytes[start] = '\n'
  mailing.read_into(@next_position, edit @bytes[start..start + count])
  @next_position += count
}

// Reads the lines that start from one position up to another. Returns where they are in the buffer,
// and the position of the first.
fn Buffer.read_lines(edit self, mailing: Mailing, from: Size, to: Size) -> (Size, Size, Size) {
  require from < to <= mailing.size
  claim never uses files except [files.read]

  // Each chunk ends just where the next begins, so each line is in one of them, whole.
  claim every text: List<u8> {
    if succeeds and mailing.holds(text) {
      (start, end, position) = result
      end - start == line_start(text, to) - line_start(text, from)
        and (start == end
          or (position == line_start(text, from) and @shows(start, end, text, position)))
    }
  }

  // The byte before `from` says whether a line starts there.
  first = max(from - 1, 0)
  (@end, @next_position) = (margin, first)
  @read_more(mailing, to - first + overrun_bytes)

  var last = margin + to - first - 1
  start = if from > 0 { margin + @bytes[margin..last].find_or_end('\n') + 1 } else { margin }

  prove every text: List<u8> {
    if mailing.holds(text) and from > 0 {
      line_start(text, from) == line_start(text, first + start - margin)
    }
  }

  if from > 0 and start > last { return (start, start, to) }
  loop {
    invariant margin <= last < @end and @next_position == min(first + @end - margin, mailing.size)

    // The line that has to be finished is still the one that `last` is in.
    invariant every text: List<u8> {
      if mailing.holds(text) {
        @shows(margin, @end, text, first)
          and first + start - margin == line_start(text, from)
          and line_start(text, to) == line_start(text, first + last + 1 - margin)
      }
    }

    spec searched = last
    last += @bytes[last..@end].find_or_end('\n')
    prove every text: List<u8> {
      if mailing.holds(text) {
        line_start(text, to) == line_start(text, first + last + 1 - margin)
      }
    } by {
      no_line_starts(self, text, first, searched, last)
    }

    if last < @end { return (start, last + 1, first + start - margin) }
    @read_more(mailing, 16 * overrun_bytes)
  }
}

// Returns the lines that end in the first chunk.
pub fn Mailing.sample(self) -> Mailing {
  var text = List.filled(min(@size, @chunk_bytes), u8(0))
  @read_into(0, edit text)
  text.truncate(text.find_last('\n').map(last => last + 1) else 0)
  Mailing.in_memory(text)
}

// Returns the id of the statement that a scan found at this position.
pub fn Mailing.id_at(self, position: Size) -> Text {
  var buffer = Buffer { next_position: position }
  while not buffer.bytes[..buffer.end].has('|') and buffer.next_position < @size {
    buffer.read_more(self, buffer.end)
  }

  @fail_if_changed()
  (head, _) = buffer.bytes[margin..buffer.end].cut('|')
  (head.words().first() else panic("the line was read as a statement")).utf8_lossy()
}

// Returns where the last line starts, if it has no line feed.
fn Mailing.unfinished_line(self) -> Size? {
  claim never uses files except [files.read]
  claim every text: List<u8> {
    if succeeds and @holds(text) {
      (result is none) == (text.is_empty() or text[text.size - 1] == '\n')
    }
  }

  var start = @size, buffer = List.filled(min(@size, @chunk_bytes), u8(0))
  while start > 0 {
    count = min(start, buffer.size)
    start -= count
    @read_into(start, edit buffer[..count])
    if buffer[..count].find_last('\n') is some(last) {
      start += last + 1
      break
    }
  }

  if start < @size { start } else { none }
}

// Lines are only counted once there's a mistake to report.
fn Mailing.locate(self, bad: BadChunk) -> BadLine {
  var line = 1, buffer = Buffer {}
  while buffer.next_position < bad.position {
    buffer.end = margin
    buffer.read_more(self, min(@chunk_bytes, bad.position - buffer.next_position))
    line += buffer.bytes[margin..buffer.end].count(byte => byte == '\n')
  }

  BadLine { line, column: bad.mistake.at + 1, problem: bad.mistake.problem }
}

// Judges the whole mailing, by what the cores found in it.
fn Mailing.fail_if_bad(self, first_bad: BadChunk?, statement_count: Int) {
  unfinished = @unfinished_line()
  @fail_if_changed()

  // Any other mistake in an unfinished line may only be there because it was cut.
  if first_bad is some(bad) and bad.position != unfinished { fail @locate(bad) }
  if unfinished is some(position) {
    fail @locate(BadChunk { position, mistake: Mistake { at: 0, problem: :cut_short } })
  }

  if statement_count == 0 { fail NoStatements {} }
}

// Deals out the chunks in order. So those before a bad one are all read, and the first is found.
type Dealer { next: Size = 0, count: Size, first_bad: BadChunk? = none }

locked port Chunks = Dealer { deal, refuse, refusal }

fn Dealer.deal(edit self) -> Size? {
  // No chunk is skipped or dealt twice, and the dealing only stops early for a bad line.
  claim result == if old @next < @count and @first_bad is none { old @next } else { none }
  claim @next == old @next + Int(result is not none)

  if @next >= @count or @first_bad is not none { return none }
  @next += 1
  @next - 1
}

fn Dealer.refuse(edit self, bad: BadChunk) {
  if @first_bad is some(earlier) and earlier.position < bad.position { return }
  @first_bad = bad
}

fn Dealer.refusal(self) -> BadChunk? { @first_bad }

// Scans the chunks that one core is dealt, and returns how many statements they had.
fn Mailing.scan_dealt(self, take reader: Scanner, add: fn(Scan)) -> Int {
  var buffer = Buffer {}, statement_count = 0
  while Chunks.deal() is some(number) {
    from = number * @chunk_bytes
    (start, end, position) = buffer.read_lines(self, from, min(from + @chunk_bytes, @size))
    chunk = Chunk { text: buffer.bytes, start, end, position }
    reader.read(chunk) catch bad {
      Chunks.refuse(bad)
      break
    }

    scan = reader.scan(chunk)
    statement_count += scan.lines.size
    add(scan)
  }

  statement_count
}

// What the cores found between them, before the mailing has been judged.
data Reading<R> { first_bad: BadChunk?, statement_count: Int = 0, results: List<R> = [] }

fn Mailing.read_on_cores<S, R: Copy + Owned>(
  self,
  inserts: [Insert],
  detail: Detail,
  begin: pure fn() -> S,
  add: pure fn(edit S, Scan),
  finish: pure fn(take S) -> R,
) -> Reading<R> {
  claim if succeeds and @size == 0 { result.statement_count == 0 }

  count = @size.ceil_div(@chunk_bytes)
  with Chunks = Dealer { count } {
    by_core = cores.map(List.filled(min(cores.count(), count), 0), _ => {
      var state = begin()
      statement_count = @scan_dealt(Scanner(inserts, detail), scan => add(edit state, scan))
      (statement_count, finish(state))
    })

    var reading = Reading<R> { first_bad: Chunks.refusal() }
    for (statement_count, found) in take by_core {
      reading.statement_count += statement_count
      reading.results.push(found)
    }

    reading
  }
}

// Each core adds the chunks that it's dealt to a state of its own, in the mailing's order. Returns
// what each core finished with, or fails with the mailing's first bad line, or if it has no
// statements.
pub fn Mailing.fold<S, R: Copy + Owned>(
  self,
  inserts: [Insert],
  begin: pure fn() -> S,
  add: pure fn(edit S, Scan),
  finish: pure fn(take S) -> R,
  detail: Detail = :rows,
) -> List<R> {
  // Every command reads its statements through here, so none is planned from part of a line.
  claim every text: List<u8> {
    if succeeds and @holds(text) { text.last() == '\n' }
  }

  reading = @read_on_cores(inserts, detail, begin, add, finish)
  @fail_if_bad(reading.first_bad, reading.statement_count)
  take reading.results
}

// Checks every line, and returns the statements whose ids are wanted, in order.
pub fn Mailing.select(
  self,
  inserts: [Insert],
  is_wanted: pure fn([u8]) -> Bool,
) -> List<Statement> {
  parts = @fold(
    inserts,
    () => List<(Size, Statement)>(),
    (edit found, scan) => {
      for line in scan.lines {
        if is_wanted(scan.id(line)) {
          found.push((scan.position(line), scan.statement(line, inserts)))
        }
      }
    },
    (take found) => found,
    :checks_only,
  )

  parts.flatten().sorted_by(each => each.0).map(each => each.1)
}

// Returns the ids of the statements at these positions, which are sorted. There may be millions, so
// this reads the mailing once, and returns a text for each chunk, with a line feed after each id.
pub fn Mailing.ids_at(self, inserts: [Insert], positions: [Size]) -> List<Text> {
  if positions.is_empty() { return [] }
  parts = @fold(
    inserts,
    () => List<(Size, Text)>(),
    (edit found, scan) => {
      var next = positions.partition_point(position => position < scan.chunk.position), ids = ""
      for line in scan.lines {
        if positions.get(next) != scan.position(line) { continue }
        ids.add("{scan.id(line).utf8_lossy()}\n")
        next += 1
      }

      if not ids.is_empty() { found.push((scan.chunk.position, ids)) }
    },
    (take found) => found,
    :checks_only,
  )

  var chunks = List<(Size, Text)>(), in_order = List<Text>()
  for part in take parts { chunks.append(part) }
  chunks.sort_by(each => each.0)
  for (_, ids) in take chunks { in_order.push(ids) }
  in_order
}
