// A statement's measurements, and the text that a mailing is read from. Each line is a statement:
//
//     A-1001 +overdraft | 90: 45 45 80 = 60 | 90: 45
//
// That's an id, the inserts that it's tagged for, and then its sections. A section has the height
// of its heading, those of its entries, and that of its total if it has one.
//
// This module is the plain reader, which takes any line that the scanner can't read with vectors.
// What's wrong with a mailing as a whole is judged in mailing.stet.
import ./envelopes { Insert }

// Heights are in any one unit. This is enough for a 3 m page in tenths of a millimeter.
pub const max_height = 30_000

const byte_order_mark = "\u{feff}"
const unusual_endings = ["\u{85}", "\u{2028}", "\u{2029}"]

pub type Height = u16 where 1 <= it <= max_height

// A heading with nothing below it would be stranded under any layout.
pub data Section { heading: Height, entries: List<Height>, total: Height? = none }
  where entries.size > 0 or total is not none

pub data Statement {
  id: Text,
  tags: List<Size> = [],  // These are positions in the job's list of inserts.
  sections: List<Section>,
} where sections.size > 0

pub type Problem =
  | bad_id
  | unusual_space
  | joined_tag
  | unknown_insert
  | notice_for_everyone(name: Text)
  | no_section
  | no_colon
  | bad_height
  | empty_section
  | return_in_comment
  | unusual_ending_in_comment
  | stray_mark
  | cut_short

pub fn Problem.message(self) -> Text {
  match self {
    :bad_id => "expected an id, in UTF-8 with no control characters and no + in front"
    :unusual_space => "the id has an unusual space in it"
    :joined_tag => "a tag needs a space before it"
    :unknown_insert => "the job has no insert with this name"
    :notice_for_everyone(name) => "this tag names a notice that goes to everyone, {name}"
    :no_section => "expected a | to begin a section"
    :no_colon => "expected a : after the heading's height"
    :bad_height => "expected a whole height from 1 to 30000"
    :empty_section => "a heading needs an entry or a total below it"
    :return_in_comment => "expected a line feed after this carriage return"
    :unusual_ending_in_comment => "expected a line feed in place of this unusual line ending"
    :stray_mark => "a line can have only one byte-order mark, at its very start"
    :cut_short => "this line doesn't end with a line feed, so the mailing may be cut short"
  }
}

// Lines and columns count from 1, and a column is a byte.
pub data BadLine { line: Int, column: Int, problem: Problem }

pub data NoStatements {}

pub data Mistake { at: Size, problem: Problem }

// Between reads, `at` is past any blanks.
type LineReader { line: [u8], at: Size = 0 }

inline fn LineReader.skip_blanks(edit self) {
  while @line.get(@at) is some(' ' | '\t') { @at += 1 }
}

inline fn LineReader.accept(edit self, mark: u8) -> Bool {
  if @line.get(@at) != mark { return false }
  @at += 1
  @skip_blanks()
  true
}

inline fn LineReader.height(edit self) -> Height {
  start = @at
  var number = 0
  while number <= max_height and @line.get(@at) is some(byte) and byte.is_digit() {
    number = number * 10 + (byte - '0')
    @at += 1
  }

  if not (1 <= number <= max_height) { fail Mistake { at: start, problem: :bad_height } }
  @skip_blanks()
  u16(number)
}

inline fn LineReader.word(edit self) -> (Size, Size) {
  start = @at
  while @line.get(@at) is some(byte) and byte is not ' ' | '\t' | '|' { @at += 1 }
  end = @at
  @skip_blanks()
  (start, end)
}

// The entries are gathered in `scratch`, so that each section's list is allocated just once.
inline fn LineReader.section(edit self, edit scratch: List<Height>) -> Section {
  start = @at
  if not @accept('|') { fail Mistake { at: start, problem: :no_section } }
  heading = @height()
  if not @accept(':') { fail Mistake { at: @at, problem: :no_colon } }

  scratch.clear()
  while @line.get(@at) is some(byte) and byte is not '=' | '|' { scratch.push(@height()) }
  total: Height? = if @accept('=') { @height() } else { none }
  if scratch.is_empty() and total is none { fail Mistake { at: start, problem: :empty_section } }
  Section { heading, entries: copy scratch, total }
}

// A mark may be where another file was joined on, so what follows it could be a statement.
fn check_marks(line: [u8]) {
  if line.find_bytes(byte_order_mark) is some(at) { fail Mistake { at, problem: :stray_mark } }
}

// If some other line ending was meant to end the comment, there may be statements after it.
fn check_comment(line: [u8]) {
  if line.trim_end().find('\r') is some(at) { fail Mistake { at, problem: :return_in_comment } }
  if line.is_ascii() { return }
  if unusual_endings.filter_map(ending => line.find_bytes(ending)).min() is some(at) {
    fail Mistake { at, problem: :unusual_ending_in_comment }
  }
}

// These look as if they end an id, so a tag after one would be lost in it.
fn is_unusual_space(char: Char) -> Bool {
  Int(char) is 0xa0 | 0x1680 | 0x2000..=0x200a | 0x2028 | 0x2029 | 0x202f | 0x205f | 0x3000
}

fn as_id(word: [u8]) -> Str? {
  id = try word.utf8()
  if id.is_empty() or id.starts_with("+") { return none }
  if id.chars.any(char => char.is_unsafe_to_print() or is_unusual_space(char)) { none } else { id }
}

// Says that this id ends with a + and the name of one of these inserts.
pub spec fn ends_with_tag(id: [u8], inserts: [Insert]) -> Bool {
  any insert in inserts {
    appears_at(id, ['+'] + insert.name.bytes, id.size - insert.name.size - 1)
  }
}

pub fn has_joined_tag(id: [u8], inserts: [Insert]) -> Bool {
  claim result == ends_with_tag(id, inserts)

  inserts.any(insert => id.get(id.size - insert.name.size - 1) == '+' and id.ends_with(insert.name))
}

// The word begins at this position in its line.
inline fn parse_id(word: [u8], at: Size, inserts: [Insert]) -> Str {
  from word

  id = as_id(word) else {
    has_space = word.utf8_lossy().chars.any(is_unusual_space)
    fail Mistake { at, problem: if has_space { :unusual_space } else { :bad_id } }
  }

  if has_joined_tag(id, inserts) { fail Mistake { at, problem: :joined_tag } }
  id
}

// Reads the name that follows a +, and returns that insert's position in the job.
inline fn LineReader.tag(edit self, inserts: [Insert]) -> Size {
  (start, end) = @word()
  tag = inserts.find_where(insert => insert.name.bytes == @line[start..end])
    else fail Mistake { at: start, problem: :unknown_insert }
  if inserts[tag].kind is :notice and inserts[tag].to is :everyone {
    fail Mistake { at: start, problem: :notice_for_everyone(inserts[tag].name) }
  }

  tag
}

// What comes before a line's sections, which begin at `end`.
pub data Head { id: Str, id_start: Size, tags: List<Size>, end: Size }

// Returns none for a blank line or a comment.
pub fn parse_head(line: [u8], inserts: [Insert]) -> Head? {
  from line
  claim if succeeds and result is some(head) {
    appears_at(line, head.id.bytes, head.id_start) and not ends_with_tag(head.id.bytes, inserts)
  }

  // A notice that a line is tagged for is one that only goes to those who are tagged.
  claim if succeeds and result is some(head) {
    every tag in head.tags {
      tag < inserts.size and (inserts[tag].kind is :leaflet or inserts[tag].to is :tagged)
    }
  }

  // No line passes with a byte-order mark in it, not even a comment.
  claim if succeeds {
    every at in 0..line.size { not appears_at(line, byte_order_mark.bytes, at) }
  }

  check_marks(line)

  var reader = LineReader { line: line.trim_end() }
  reader.skip_blanks()
  if reader.at == reader.line.size { return none }

  // A comment's # stands alone, so that a statement with an id such as #1001 isn't dropped.
  (id_start, id_end) = reader.word()
  word = line[id_start..id_end]
  if word == "#" and line.get(id_end) != '|' {
    check_comment(line)
    return none
  }

  id = parse_id(word, id_start, inserts)
  var tags = List<Size>()
  while reader.accept('+') { tags.push(reader.tag(inserts)) }
  Head { id, id_start, tags, end: reader.at }
}

pub fn parse_sections(line: [u8], start: Size, edit scratch: List<Height>) -> List<Section> {
  var reader = LineReader { line: line.trim_end(), at: start }
  var sections: List<Section> = [reader.section(edit scratch)]
  while reader.at < reader.line.size { sections.push(reader.section(edit scratch)) }
  sections
}

pub fn parse_line(line: [u8], inserts: [Insert], edit scratch: List<Height>) -> Statement? {
  head = try parse_head(line, inserts)
  Statement { id: head.id, tags: head.tags, sections: parse_sections(line, head.end, edit scratch) }
}

// Files may have been joined, so any line can begin with a byte-order mark, which isn't part of it.
pub fn without_mark(line: [u8]) -> [u8] { line.strip_prefix(byte_order_mark) else line }
