// A lemma for the claim that chunks meet at the starts of lines.
part of mailing

// The buffer has the text from `first` on, and bytes[from..to] have no line feed.
proof fn no_line_starts(buffer: Buffer, text: [u8], first: Size, from: Int, to: Int) {
  require buffer.shows(margin, buffer.end, text, first), margin <= from <= to <= buffer.end
  require every at in from..to { buffer.bytes[at] != '\n' }
  decreases to - from

  claim line_start(text, first + from + 1 - margin) == line_start(text, first + to + 1 - margin)

  if from < to { no_line_starts(buffer, text, first, from + 1, to) }
}
