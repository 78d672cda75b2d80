// The job file: the layout rules, the candidate layouts, the envelopes, the inserts and any mix.
import json { Json }
import ./envelopes { Envelope, Insert, Price, Weight }
import ./pages { Geometry, Padding, Rules }
import ./statements { max_height }

const max_candidates = 100_000
const max_name_bytes = 200

type Length = u16 where it <= max_height
type Scale = Int where 50 <= it <= 200  // This is a percentage.

data LayoutOptions {
  name: Text,
  first_page: Length,
  later_pages: Length,
  row_padding: Padding = 0,
  section_gap: Length = 0,
  scale: Scale = 100,
  duplex: Bool = false,
  sheet_grams: Weight,
  sheet_price: Price,
  vary: Variations = Variations {},
}

// Values to try in place of a layout's own, in every combination.
data Variations {
  first_page: List<Length> = [],
  later_pages: List<Length> = [],
  scale: List<Scale> = [],
  row_padding: List<Padding> = [],
  section_gap: List<Length> = [],
  duplex: List<Bool> = [],
}

data FallbackOptions { layout: Text, min_saving: Price = 0, not_for: List<Text> = [] }

data MixOptions { house: Text, fallbacks: List<FallbackOptions> = [] }
  where fallbacks.size <= 20, "can't have more than 20 fallbacks"

data JobFile {
  rules: Rules = Rules {},
  layouts: List<LayoutOptions>,
  envelopes: List<Envelope>,
  inserts: List<Insert> = [],
  mix: MixOptions? = none,
} where layouts.size > 0, "needs a layout", envelopes.size > 0, "needs an envelope"

JobFile is Json

pub data Layout {
  name: Text,
  geometry: Geometry,
  duplex: Bool,
  sheet_grams: Weight,
  sheet_price: Price,
}

// One of a mix's layouts. `not_for` has positions in the job's list of inserts.
pub data Member { layout: Layout, min_saving: Price = 0, not_for: List<Size> = [] }

// The house comes first, and no tag bars it. The fallbacks follow in order.
pub type Mix = List<Member> where it.size > 0 and it[0].not_for.is_empty()

pub data Job {
  rules: Rules,
  layouts: List<Layout>,
  envelopes: List<Envelope>,
  inserts: List<Insert>,
  mix: Mix?,
}

pub data BadJob { message: Text }

// Scaling all that's on a page is the same as scaling its room the other way. Doing that instead is
// exact, since no row's height has to be rounded.
fn room_at_scale(length: Length, scale: Scale) -> pages.Room {
  claim every height: Size { (height <= result) == (height * scale <= length * 100) }

  u16(Int(length) * 100 / scale)
}

fn LayoutOptions.layout(self) -> Layout {
  // What fits in the geometry is just what fits on the job's pages, once it's printed to scale.
  claim every height: Size {
    (height <= result.geometry.first_page) == (height * @scale <= @first_page * 100)
      and (height <= result.geometry.later_pages) == (height * @scale <= @later_pages * 100)
  }

  claim result.geometry.row_padding == @row_padding and result.geometry.section_gap == @section_gap

  geometry = Geometry {
    first_page: room_at_scale(@first_page, @scale),
    later_pages: room_at_scale(@later_pages, @scale),
    row_padding: @row_padding,
    section_gap: @section_gap,
  }

  Layout {
    name: @name,
    geometry,
    duplex: @duplex,
    sheet_grams: @sheet_grams,
    sheet_price: @sheet_price,
  }
}

// Replaces each candidate with one for each value, and adds that value to its name.
fn vary<T: Shown>(
  edit candidates: List<LayoutOptions>,
  option: Str,
  values: [T],
  set: fn(edit LayoutOptions, T),
) {
  claim candidates.size == old candidates.size * max(values.size, 1)

  if values.is_empty() { return }
  for base in replace(edit candidates, []) {
    for value in values {
      var varied = LayoutOptions { ..base, name: "{base.name},{option}={value}" }
      set(edit varied, value)
      candidates.push(varied)
    }
  }
}

fn LayoutOptions.candidates(self) -> List<Layout> {
  claim result.size == @vary.combinations()

  var all: List<LayoutOptions> = [LayoutOptions { ..self, vary: Variations {} }]
  vary(edit all, "first_page", @vary.first_page, (edit each, value) => each.first_page = value)
  vary(edit all, "later_pages", @vary.later_pages, (edit each, value) => each.later_pages = value)
  vary(edit all, "scale", @vary.scale, (edit each, value) => each.scale = value)
  vary(edit all, "row_padding", @vary.row_padding, (edit each, value) => each.row_padding = value)
  vary(edit all, "section_gap", @vary.section_gap, (edit each, value) => each.section_gap = value)
  vary(edit all, "duplex", @vary.duplex, (edit each, value) => each.duplex = value)
  all.map(each => each.layout())
}

spec fn Variations.combinations(self) -> Int {
  max(@first_page.size, 1) * max(@later_pages.size, 1) * max(@scale.size, 1)
    * max(@row_padding.size, 1) * max(@section_gap.size, 1) * max(@duplex.size, 1)
}

// Returns none if there are too many for a job. The whole product might not fit in an Int.
fn Variations.count(self) -> Size? {
  claim match result {
    some(count) => count == @combinations()
    none => @combinations() > max_candidates
  }

  var count: Size = 1
  for size in [
    @first_page.size,
    @later_pages.size,
    @scale.size,
    @row_padding.size,
    @section_gap.size,
    @duplex.size,
  ] {
    count *= max(size, 1)
    if count > max_candidates { return none }
  }

  count
}

// Counts the candidates without making them, since that could use up the memory.
fn has_too_many(layouts: [LayoutOptions]) -> Bool {
  claim result == (layouts.sum(options => options.vary.combinations()) > 100_000)

  var total = 0
  for options in layouts { total += options.vary.count() else return true }
  total > max_candidates
}

// A name has to be one word, so that a statement's tag or a report's column can hold it.
fn check_names(kind: Str, names: [Text]) {
  var seen = Set<Text>()
  for name in names {
    if name.is_empty() or name.chars.any(char => char is ' ' | '|' or char.is_unsafe_to_print()) {
      fail BadJob { message: "the {kind} name \"{name}\" isn't one word" }
    }

    if seen.has(name) {
      fail BadJob { message: "more than one {kind} is named {name}" }
    }

    seen.add(name)
  }
}

fn mixed_layout(layouts: [Layout], name: Str) -> Layout {
  layouts.first_where(layout => layout.name == name)
    else fail BadJob { message: "the mix names an unknown layout, {name}" }
}

spec fn are_tags_of(tags: [Size], names: [Text], inserts: [Insert]) -> Bool {
  (every tag in tags { tag < inserts.size and names.has(inserts[tag].name) })
    and every name in names {
      any tag in tags { tag < inserts.size and inserts[tag].name == name }
    }
}

fn barring_tags(inserts: [Insert], names: [Text]) -> List<Size> {
  claim if succeeds { are_tags_of(result, names, inserts) }

  var tags = List<Size>()
  for name in names {
    tag = inserts.find_where(insert => insert.name == name)
      else fail BadJob { message: "the mix names an unknown insert, {name}" }
    if inserts[tag].to is :everyone {
      fail BadJob { message: "the mix's not_for names an insert that goes to everyone, {name}" }
    }

    tags.push_unique(tag)
  }

  tags
}

spec fn FallbackOptions.describes(self, member: Member, inserts: [Insert]) -> Bool {
  member.layout.name == @layout
    and member.min_saving == @min_saving
    and are_tags_of(member.not_for, @not_for, inserts)
}

fn MixOptions.members(self, layouts: [Layout], inserts: [Insert]) -> Mix {
  // It has just the layouts that were named, in order and once each.
  claim if succeeds {
    result.size == @fallbacks.size + 1
      and result[0].layout.name == @house
      and every at, member in result {
        layouts.has(member.layout)
          and every earlier in 0..at { result[earlier].layout.name != member.layout.name }
      }
  }

  claim if succeeds {
    every at, fallback in @fallbacks { fallback.describes(result[at + 1], inserts) }
  }

  // Nobody needs a tag for an insert that goes to everyone, so a bar on one could miss them all.
  claim if succeeds {
    every member in result {
      every tag in member.not_for { tag < inserts.size and inserts[tag].to is :tagged }
    }
  }

  var members: List<Member> = [Member { layout: mixed_layout(layouts, @house) }]
  for fallback in @fallbacks {
    if members.any(member => member.layout.name == fallback.layout) {
      fail BadJob { message: "the mix uses the layout {fallback.layout} more than once" }
    }

    members.push(Member {
      layout: mixed_layout(layouts, fallback.layout),
      min_saving: fallback.min_saving,
      not_for: barring_tags(inserts, fallback.not_for),
    })
  }

  members
}

pub fn parse(text: [u8]) -> Job {
  claim if succeeds { result.layouts.size <= 100_000 }

  file = json.decode_strict<JobFile>(text) catch e { fail BadJob { message: "{e}" } }
  if has_too_many(file.layouts) {
    fail BadJob {
      message: "the layouts have more than {max_candidates.with_commas()} candidates in all",
    }
  }

  // This comes before the candidates are made, since each has its own copy of the name.
  if file.layouts.find_where(options => options.name.size > max_name_bytes) is some(at) {
    fail BadJob { message: "\"layouts[{at}].name\": can't be over {max_name_bytes} bytes" }
  }

  layouts = file.layouts.flat_map(options => options.candidates())
  check_names("layout", layouts.map(layout => layout.name))
  check_names("envelope", file.envelopes.map(envelope => envelope.name))
  check_names("insert", file.inserts.map(insert => insert.name))
  mix: Mix? = if file.mix is some(options) { options.members(layouts, file.inserts) } else { none }
  Job { rules: file.rules, layouts, envelopes: file.envelopes, inserts: file.inserts, mix }
}

pub fn Job.notices_among(self, tags: [Size]) -> List<Size> {
  tags.filter(tag => @inserts[tag].kind is :notice)
}

fn Layout.sheets_for(self, page_count: Size) -> Size {
  if @duplex { page_count.ceil_div(2) } else { page_count }
}

// The notices that a statement with these tags has to get, in the job's order.
pub spec fn notices_for(inserts: [Insert], tags: [Size]) -> [Insert] {
  last = inserts.last() else return []
  is_meant = last.to is :everyone or any tag in tags { tag == inserts.size - 1 }
  notices_for(inserts[..inserts.size - 1], tags)
    + if last.kind is :notice and is_meant { [last] } else { [] }
}

// Says that some envelope can carry one of this layout's sheets, with the notices for these tags.
pub spec fn Job.can_mail(self, layout: Layout, tags: [Size]) -> Bool {
  any envelope in @envelopes {
    envelopes.can_carry(envelope, layout.sheet_grams, notices_for(@inserts, tags))
  }
}

// How many times the job lists this insert for everyone, or for these tags.
spec fn copies_meant(inserts: [Insert], tags: [Size], insert: Insert) -> Int {
  last = inserts.last() else return 0
  is_meant = last.to is :everyone or any tag in tags { tag == inserts.size - 1 }
  copies_meant(inserts[..inserts.size - 1], tags, insert) + Int(is_meant and last == insert)
}

fn Job.inserts_for(self, tags: [Size]) -> List<Insert> {
  claim every insert: Insert {
    envelopes.copies(result, insert) == copies_meant(@inserts, tags, insert)
  }

  claim envelopes.notices_in(result) == notices_for(@inserts, tags)
  claim every tag, insert in @inserts {
    if insert.to is :everyone or tags.has(tag) { result.has(insert) }
  }

  var inserts = List<Insert>()
  inserts.reserve(tags.size + @inserts.count(insert => insert.to is :everyone))
  for tag, insert in @inserts {
    if insert.to is :everyone or tags.has(tag) { inserts.push(insert) }
  }

  inserts
}

// Packs a statement that has these tags and this many pages. Returns none if no envelope can carry
// its notices and one sheet.
pub fn Job.pack(self, layout: Layout, tags: [Size], page_count: Size) -> List<envelopes.Piece>? {
  // Every notice that's meant for this customer is in their first envelope.
  claim if result is some(pieces) {
    pieces.size > 0 and every tag, insert in @inserts {
      if insert.kind is :notice and (insert.to is :everyone or tags.has(tag)) {
        pieces[0].contents.inserts.has(insert)
      }
    }
  }

  // Nobody gets an insert that's only meant for others, or gets one twice.
  claim if result is some(pieces) {
    every insert: Insert {
      envelopes.copies_sent(pieces, insert) <= copies_meant(@inserts, tags, insert)
    }
  }

  // Postage is worked out from the job's own envelopes, and from this layout's paper.
  claim if result is some(pieces) {
    every piece in pieces {
      @envelopes.has(piece.envelope) and piece.contents.sheet_grams == layout.sheet_grams
    }
  }

  // Every page has a side to be printed on, and no sheet is spare.
  claim if result is some(pieces) {
    sides = pieces.sum(piece => piece.contents.sheets) * if layout.duplex { 2 } else { 1 }
    sides == page_count or (layout.duplex and sides == page_count + 1)
  }

  // The number of pages never decides whether a statement can be mailed.
  claim (result is not none) == (page_count > 0 and @can_mail(layout, tags))

  inserts = @inserts_for(tags)
  sheets = layout.sheets_for(page_count)
  envelopes.pack(@envelopes, envelopes.Contents {
    sheets,
    sheet_grams: layout.sheet_grams,
    inserts,
  })
}
