// One chunk's statements, each kept as its id and the number of its bin until its rows are written.
import ./cells { Ending, as_cell, may_need_quotes }
import ./copying { spare_bytes, write_after }
import ./endings { Endings }
import ./packed_ids { PackedIds }

// Each bin's number is in two halves, and `high` is empty until it's needed.
pub type Part { pub readonly position: Size, ids: PackedIds, low: List<u16>, high: List<u16> = [] }
  claim @high.is_empty() or @high.size == @low.size

pub fn Part.new(position: Size, take ids: PackedIds, statement_count: Size) -> Part {
  Part { position, ids, low: List.filled(statement_count, 0) }
}

pub fn Part.statement_count(self) -> Size { @low.size }

pub spec fn Part.bin_at(self, index: Int) -> Int {
  (@low.get(index) else 0) + (@high.get(index) else 0) * 0x1_0000
}

pub inline fn Part.set_bin(edit self, index: Size, number: Size) {
  claim index < @low.size and @low.size == old @low.size and every other in 0..@low.size {
    @bin_at(other) == if other == index { number } else { (old self).bin_at(other) }
  }

  @low[index] = u16.wrap(number)
  if number > u16.max_value() or not @high.is_empty() {
    @high.grow_to(@low.size, 0)
    @high[index] = u16(number >> 16)
  }
}

fn Part.bin(self, index: Size) -> Size {
  claim result == @bin_at(index)

  Int(@low[index]) + if @high.is_empty() { 0 } else { Int(@high[index]) << 16 }
}

spec fn rows_for(cell: [u8], endings: [Ending]) -> [u8] {
  endings.flat_map(ending => cell + ending)
}

// Writes one statement's rows after out[..start], and returns the new size. Its id is in
// cell[..cell_size].
inline fn Part.write_statement(
  self,
  index: Size,
  cell: [u8],
  cell_size: Size,
  endings: Endings,
  edit out: List<u8>,
  start: Size,
) -> Size {
  require start <= out.size, cell_size <= cell.size

  // A statement gets each of its own bin's rows once, in order, and what was written before is
  // kept.
  claim result <= out.size
    and endings.by_bin.get(@bin_at(index)) is some(own)
    and out[..result] == (old out)[..start] + rows_for(cell[..cell_size], own)

  bin = @bin(index)
  (first, end) = (endings.firsts[bin], endings.firsts[bin + 1])
  var size = start
  for ending in first..end {
    ending_size = endings.starts[ending + 1] - endings.starts[ending]
    most = size + cell_size + ending_size + spare_bytes
    if out.size < most { out.grow_to(most + 16_384, 0) }
    size = write_after<32>(edit out, size, cell, cell_size)
    size =
      write_after<spare_bytes>(edit out, size, endings.text[endings.starts[ending]..], ending_size)
  }

  size
}

spec fn is_written_up_to(size: Size, start: Size) -> Bool {
  (Part.write_statement never called and size == start)
    or (last Part.write_statement returned end and end == size)
}

// Writes a part's rows after out[..size], and returns the new size.
pub simd fn Part.write(self, endings: Endings, edit out: List<u8>, start: Size) -> Size {
  // Each of its statements is written once, in order.
  claim before Part.write_statement(index: written) { written == Part.write_statement.calls.size }
  claim Part.write_statement.calls.size == @low.size

  // Each goes just after the last, so that none is written over.
  claim before Part.write_statement(start: from) { is_written_up_to(from, start) }
  claim is_written_up_to(result, start)

  var reader = @ids.reader(), id = List<u8>(), size = start
  is_plain = not may_need_quotes(@ids.bytes)
  for index in 0..@low.size {
    id_size = reader.advance(edit id)
    if is_plain or not may_need_quotes(id[..id_size]) {
      size = @write_statement(index, id, id_size, endings, edit out, size)
    } else {
      var cell = as_cell(id[..id_size])
      cell.grow_by(spare_bytes, 0)
      size = @write_statement(index, cell, cell.size - spare_bytes, endings, edit out, size)
    }
  }

  size
}
