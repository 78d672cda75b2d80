// Keeps a chunk's ids in a few bytes each, since neighbors usually begin alike.
import masks
import ../scanner { Scan }
import ./copying { copy_in_runs, spare_bytes }

// Each id is how many bytes it shares with the last, from 0 to 32, then the rest of it, and then a
// line feed. Sixteen zeros follow them all. So every byte that's above a space is part of an id.
pub data PackedIds { bytes: List<u8> }

pub simd fn PackedIds.of(scan: Scan, edit scratch: List<u8>) -> PackedIds {
  text = scan.chunk.text
  var size: Size = 0, last_start: Size = 0, last_size: Size = 0
  for line in scan.lines {
    id_size = line.id_end - line.id_start
    (last, this) = (text[last_start..last_start + 32], text[line.id_start..line.id_start + 32])
    differing = masks.bitmask_x32(k => last[k] != this[k])
    shared = min(differing.trailing_zeros(), min(last_size, id_size))
    (last_start, last_size) = (line.id_start, id_size)

    (from, rest) = (line.id_start + shared, id_size - shared)
    scratch.grow_to(size + rest + 2 + spare_bytes, 0)
    scratch[size] = u8(shared)
    copy_in_runs<16>(edit scratch[size + 1..], text[from..], rest)
    scratch[size + 1 + rest] = '\n'
    size += rest + 2
  }

  scratch[size..size + 16].fill(0)
  PackedIds { bytes: scratch[..size + 16] }
}

pub type IdReader { packed: [u8], at: Size = 0 }

pub inline fn PackedIds.reader(self) -> IdReader { IdReader { packed: @bytes } }

// Changes the id at the start of this list into the next one, and returns its size. The list has
// bytes to spare after it. It's the caller's, since a reader that held it would be slower.
pub inline fn IdReader.advance(edit self, edit id: List<u8>) -> Size {
  (shared, rest) = (Int(@packed[@at]), @packed[@at + 1..])
  nearby = rest[..16]
  line_feeds = masks.bitmask_x16(k => nearby[k] == '\n')
  rest_size = if line_feeds != 0 { line_feeds.trailing_zeros() } else { rest.find_or_end('\n') }
  size = shared + rest_size
  id.grow_to(size + spare_bytes, 0)
  copy_in_runs<16>(edit id[shared..], rest, rest_size)
  @at += rest_size + 2
  size
}
