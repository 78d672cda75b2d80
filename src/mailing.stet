// Takes a mailing through all the cores, a chunk at a time, so that it's never in memory whole.
import cores
import io
import ./heights { Detail, margin }
import ./scanner { BadChunk, Chunk, Scan, Scanner }
import ./statements { BadLine, Statement, byte_order_mark }

// A chunk and its rows stay in the second-level cache.
const usual_chunk_bytes = 1 << 17

// This much is read past a chunk's share of the mailing, in the hope of finishing its last line.
const overrun_bytes = 1024

pub type ChunkBytes = Size where it > 0

type Source = file(io.File, io.Stat) | memory(List<u8>)

pub type Mailing { source: Source, size: Size, chunk_bytes: ChunkBytes }

pub fn Mailing.in_file(take file: io.File, stat: io.Stat) -> Mailing {
  Mailing { source: :file(file, stat), size: stat.size, chunk_bytes: usual_chunk_bytes }
}

pub fn Mailing.in_memory(
  take text: List<u8>,
  chunk_bytes: ChunkBytes = usual_chunk_bytes,
) -> Mailing {
  Mailing { size: text.size, source: :memory(text), chunk_bytes }
}

fn Mailing.read_into(self, position: Size, edit buffer: [u8]) {
  match @source {
    :memory(text) => buffer.copy_from(text[position..position + buffer.size])
    :file(file, _) => if file.read_at(position, edit buffer) < buffer.size {
      fail file.error(:changed)
    }
  }
}

// A command may read the file several times, and its figures have to be about one mailing.
fn Mailing.fail_if_changed(self) {
  if @source is :file(file, stat) and file.stat() != stat { fail file.error(:changed) }
}

// Holds part of a mailing, in bytes[margin..end].
type Buffer {
  bytes: List<u8> = List.filled(margin, 0),
  end: Size = margin,
  next_position: Size = 0,
}

// Adds up to `most` bytes, or a line feed if the mailing has ended.
fn Buffer.read_more(edit self, mailing: Mailing, most: Size) {
  count = min(most, mailing.size - @next_position)
  start = @end
  @end += max(count, 1)
  @bytes.grow_to(@end + margin, 0)
  @bytes[start] = '\n'
  mailing.read_into(@next_position, edit @bytes[start..start + count])
  @next_position += count
}

// Reads the lines that start from one position up to another. Returns where they are in the buffer,
// and the position of the first.
fn Buffer.read_lines(edit self, mailing: Mailing, from: Size, to: Size) -> (Size, Size, Size) {
  require from < to <= mailing.size

  // The byte before `from` says whether a line starts there.
  first = max(from - 1, 0)
  (@end, @next_position) = (margin, first)
  @read_more(mailing, to - first + overrun_bytes)

  var last = margin + to - first - 1
  start = if from > 0 {
    margin + @bytes[margin..last].find_or_end('\n') + 1
  } else if @bytes[margin..@end].starts_with(byte_order_mark) {
    margin + byte_order_mark.size
  } else {
    margin
  }

  if from > 0 and start > last { return (start, start, to) }
  loop {
    last += @bytes[last..@end].find_or_end('\n')
    if last < @end { return (start, last + 1, first + start - margin) }
    @read_more(mailing, 16 * overrun_bytes)
  }
}

// Returns the lines that end in the first chunk.
pub fn Mailing.sample(self) -> Mailing {
  var text = List.filled(min(@size, @chunk_bytes), u8(0))
  @read_into(0, edit text)
  text.truncate(text.find_last('\n') else 0)
  Mailing.in_memory(text)
}

// Returns the id of the statement that a scan found at this position.
pub fn Mailing.id_at(self, position: Size) -> Text {
  var buffer = Buffer { next_position: position }
  while not buffer.bytes[..buffer.end].has('|') and buffer.next_position < @size {
    buffer.read_more(self, buffer.end)
  }

  @fail_if_changed()
  (head, _) = buffer.bytes[margin..buffer.end].cut('|')
  (head.words().first() else panic("the line was read as a statement")).utf8_lossy()
}

// Lines are only counted once there's a mistake to report.
fn Mailing.locate(self, bad: BadChunk) -> BadLine {
  var line = 1, buffer = Buffer {}
  while buffer.next_position < bad.position {
    buffer.end = margin
    buffer.read_more(self, min(@chunk_bytes, bad.position - buffer.next_position))
    line += buffer.bytes[margin..buffer.end].count(byte => byte == '\n')
  }

  BadLine { line, column: bad.mistake.at + 1, problem: bad.mistake.problem }
}

// Deals out the chunks in order. So those before a bad one are all read, and the first is found.
type Dealer { next: Size = 0, count: Size, first_bad: BadChunk? = none }

locked port Chunks = Dealer { deal, refuse, refusal }

fn Dealer.deal(edit self) -> Size? {
  if @next >= @count or @first_bad is not none { return none }
  @next += 1
  @next - 1
}

fn Dealer.refuse(edit self, bad: BadChunk) {
  if @first_bad is some(earlier) and earlier.position < bad.position { return }
  @first_bad = bad
}

fn Dealer.refusal(self) -> BadChunk? { @first_bad }

// Each core adds the chunks that it's dealt to a state of its own, in the mailing's order. Returns
// what each core finished with, or fails with the mailing's first bad line.
pub fn Mailing.fold<S, R: Copy + Owned>(
  self,
  insert_names: [Text],
  begin: pure fn() -> S,
  add: pure fn(edit S, Scan),
  finish: pure fn(take S) -> R,
  detail: Detail = :rows,
) -> List<R> {
  count = @size.ceil_div(@chunk_bytes)
  with Chunks = Dealer { count } {
    results = cores.map(List.filled(min(cores.count(), count), 0), _ => {
      var state = begin(), buffer = Buffer {}, reader = Scanner(insert_names, detail)
      while Chunks.deal() is some(number) {
        from = number * @chunk_bytes
        (start, end, position) = buffer.read_lines(self, from, min(from + @chunk_bytes, @size))
        chunk = Chunk { text: buffer.bytes, start, end, position }
        reader.read(chunk) catch bad {
          Chunks.refuse(bad)
          break
        }

        add(edit state, reader.scan(chunk))
      }

      finish(state)
    })

    @fail_if_changed()
    if Chunks.refusal() is some(bad) { fail @locate(bad) }
    results
  }
}

// Checks every line, and returns the statements whose ids are wanted, in order.
pub fn Mailing.select(
  self,
  insert_names: [Text],
  is_wanted: pure fn([u8]) -> Bool,
) -> List<Statement> {
  parts = @fold(
    insert_names,
    () => List<(Size, Statement)>(),
    (edit found, scan) => {
      for line in scan.lines {
        if is_wanted(scan.id(line)) {
          found.push((scan.position(line), scan.statement(line, insert_names)))
        }
      }
    },
    (take found) => found,
    :checks_only,
  )

  parts.flatten().sorted_by(each => each.0).map(each => each.1)
}
