// Copies bytes in runs of a fixed size, which is quicker than copying exactly as many as are
// wanted.

// The last run can go past the end, so lists have this many bytes to spare.
pub const spare_bytes = 128

pub inline fn copy_in_runs<n>(edit to: [u8], from: [u8], size: Size) {
  claim size <= min(to.size, from.size) and to[..size] == from[..size]

  var at: Size = 0
  loop {
    to[at..at + n].copy_from(from[at..at + n])
    at += n
    if at >= size { break }
  }
}

// Writes from[..count] after out[..size], and returns the new size.
pub inline fn write_after<n>(edit out: List<u8>, size: Size, from: [u8], count: Size) -> Size {
  claim result == size + count
    and result <= out.size
    and out.size == old out.size
    and count <= from.size
  claim out[..result] == (old out)[..size] + from[..count]

  copy_in_runs<n>(edit out[size..], from, count)
  size + count
}
