// What one core has found of a mailing's totals. A statement's cost depends only on its pages and
// its notices, so statements are just counted by those, and each such bin is packed once.
import masks
import ./batch as batches { LaneSet, lane_count }
import ./bins { Bin, Bins }
import ./comparison { Rejects, Totals }
import ./counts as page_counts { PageCounts, unprintable }
import ./job as jobs { Job, Layout }
import ./paginator as paginators { Paginator }

// The bins are settled and dropped if they come to hold this many counts.
const usual_max_counts = 1 << 22

// What the cores share. Layouts that have the same paper cost the same for as many pages.
pub type Plan {
  pub readonly job: Job,
  pub readonly paginator: Paginator,
  papers: List<Layout>,
  paper_of: List<Size>,
  max_counts: Size,
}

pub fn Plan.new(job: Job, max_counts: Size = usual_max_counts) -> Plan {
  var numbers = Map<(Bool, Int, Int), Size>(), papers = List<Layout>()
  paper_of = job.layouts.map(layout => {
    paper = (layout.duplex, Int(layout.sheet_grams.units), Int(layout.sheet_price.units))
    number = numbers.get_or_insert(paper, papers.size)
    if number == papers.size { papers.push(layout) }
    number
  })

  paginator = Paginator(job.layouts.map(layout => layout.geometry))
  Plan { job, paginator, papers, paper_of, max_counts }
}

pub data Label { position: Size, tag_set: u32, class: u32 }

// Statements that have the same notices. `Job.pack` claims that their numbers of pages never decide
// whether they can be mailed, so that's found just once for each paper.
type Class { tags: List<Size>, can_mail_by_paper: List<Bool>, unmailable_layouts: List<Size> }

// How many statements are in a bin at each of the paginator's places. Most bins are those of long
// statements and never have many, so `earlier` is empty until it's needed. No recent count is over
// `most`.
type BinCounts { recent: List<u8>, most: Int = 0, earlier: List<Int> = [] }

// Adds those of each place's lanes that are among `chosen`.
inline fn BinCounts.add(edit self, by_place: [LaneSet], chosen: LaneSet) {
  edit recent = @recent[..by_place.size]
  limit = u8.max_value() - chosen.count_ones()
  if @most > limit and @earlier.is_empty() { @most = recent.max() else 0 }
  if @most > limit {
    @earlier.grow_to(recent.size, 0)
    for place, edit count in @earlier[..recent.size] { count += recent[place] }
    recent.fill(0)
    @most = 0
  }

  @most += chosen.count_ones()  // So none of these wraps.
  for place, lanes in by_place { recent[place] +%= u8((lanes & chosen).count_ones()) }
}

fn BinCounts.at(self, place: Size) -> Int {
  Int(@recent[place]) + if @earlier.is_empty() { 0 } else { @earlier[place] }
}

pub type Tally {
  classes: List<Class> = [],
  class_numbers: Map<List<Size>, u32> = Map(),
  bins: Bins = Bins(),
  bin_counts: List<BinCounts> = [],
  unprintable_by_place: List<Rejects>,
  totals: List<Totals>,

  // These are scratch space, with a batch's lanes at each slot, and at each place.
  as_many: List<LaneSet>,
  one_fewer: List<LaneSet>,
  uncounted: List<LaneSet>,
  alike: List<LaneSet>,
}

pub fn Tally.new(plan: Plan) -> Tally {
  places = plan.paginator.place_count
  Tally {
    unprintable_by_place: List.filled(places, Rejects {}),
    totals: List.filled(plan.job.layouts.size, Totals {}),
    as_many: List.filled(plan.paginator.slot_count, 0),
    one_fewer: List.filled(plan.paginator.slot_count, 0),
    uncounted: List.filled(places.round_up(16), 0),
    alike: List.filled(places, 0),
  }
}

pub fn Tally.class_of(edit self, plan: Plan, all_tags: [Size]) -> u32 {
  tags = all_tags.filter(tag => plan.job.inserts[tag].kind is :notice)
  if @class_numbers.get(tags) is some(known) { return known }

  can_mail = plan.papers.map(paper => plan.job.pack(paper, tags, 1) is not none)
  var unmailable_layouts = List<Size>()
  for layout, paper in plan.paper_of {
    if not can_mail[paper] { unmailable_layouts.push(layout) }
  }

  @class_numbers[tags] = u32(@classes.size)
  @classes.push(Class { tags, can_mail_by_paper: can_mail, unmailable_layouts })
  u32(@classes.size - 1)
}

fn totals_for_one(job: Job, layout: Layout, tags: [Size], pages: Size) -> Totals {
  // A statement is never left out, which would make its layout look cheaper.
  claim result.pages == pages and result.envelopes > 0 and 2 * result.sheets >= pages

  pieces = job.pack(layout, tags, pages) else panic("the class was found to be mailable")
  sheets = pieces.sum(piece => piece.contents.sheets)
  Totals {
    pages,
    sheets,
    envelopes: pieces.size,
    materials: layout.sheet_price * sheets + pieces.sum(piece => piece.envelope.price),
    postage: pieces.sum(piece => piece.postage),
  }
}

// Moves the bins' statements into the totals.
fn Tally.settle(edit self, plan: Plan) {
  for number, bin in @bins.all {
    class = @classes[bin.kind]
    each = List.filled_by(plan.papers.size, paper => {
      // An unmailable statement adds nothing here, since it was rejected with its batch.
      if not class.can_mail_by_paper[paper] { return Totals {} }
      totals_for_one(plan.job, plan.papers[paper], class.tags, bin.pages)
    })

    counts = @bin_counts[number]
    for layout, place in plan.paginator.places {
      count = counts.at(place)
      if count > 0 {
        @totals[layout].add_mailed(each[plan.paper_of[layout]], count)
      }
    }
  }

  (@bins, @bin_counts) = (Bins(), [])
}

// Adds those of the `alike` lanes that are among `lanes`.
inline fn Tally.add_to_bin(edit self, bin: Bin, lanes: LaneSet) {
  number = @bins.number(bin)
  if number == @bin_counts.size {
    @bin_counts.push(BinCounts { recent: List.filled(@alike.size, 0) })
  }

  @bin_counts[number].add(@alike, lanes)
}

// Moves the lanes that have this many pages from `uncounted` to `alike`, and returns them all.
inline fn Tally.find_alike(edit self, counts: PageCounts, pages: u32) -> LaneSet {
  counts.find_in_slots(pages, edit @as_many)
  counts.find_in_slots(pages -% 1, edit @one_fewer)  // If this wraps, it finds none.

  slot_count = @as_many.size
  one_fewer = @one_fewer[..slot_count]
  var anywhere: LaneSet = 0
  for run in 0..@alike.size / slot_count {
    edit alike = @alike.chunk(run, slot_count)
    edit uncounted = @uncounted.chunk(run, slot_count)
    for slot, one_more in counts.one_more.chunk(run, slot_count) {
      lanes = uncounted[slot] & ((@as_many[slot] & ~one_more) | (one_fewer[slot] & one_more))
      alike[slot] = lanes
      uncounted[slot] ^= lanes
      anywhere |= lanes
    }
  }

  anywhere
}

inline fn Tally.first_uncounted(self) -> Size? {
  for run in 0..@uncounted.size / 16 {
    sets = @uncounted.chunk(run, 16)
    found = masks.bitmask_x16(k => sets[k] != 0)
    if found != 0 { return 16 * run + found.trailing_zeros() }
  }

  none
}

fn reject(edit rejects: Rejects, labels: [Label], lanes: LaneSet, earliest: Size) {
  rejects.count += lanes.count_ones()
  if lanes == 0 or (rejects.first is some(first) and first < earliest) { return }
  for lane, label in labels {
    if batches.has(lanes, lane) { rejects.add(Rejects { first: label.position }) }
  }
}

fn earliest_of(labels: [Label]) -> Size {
  labels.min_by(label => label.position)?.position else panic("a batch has a statement")
}

simd fn Tally.reject_unmailable(
  edit self,
  plan: Plan,
  labels: [Label],
  counts: PageCounts,
  class: u32,
  lanes: LaneSet,
) {
  earliest = earliest_of(labels)
  for layout in @classes[class].unmailable_layouts {
    pages = counts.at(plan.paginator.places[layout])
    printed = lanes & masks.bitmask_x32(lane => pages[lane] != unprintable)
    reject(edit @totals[layout].unmailable, labels, printed, earliest)
  }
}

// Statements of about one length have just a few different counts, so this takes each in turn and
// finds all of its lanes at once.
pub simd fn Tally.add_batch(edit self, plan: Plan, labels: [Label], counts: PageCounts) {
  var class_by_lane = [u32(0); lane_count]
  for lane, label in labels { class_by_lane[lane] = label.class }

  used = u32((u64(1) << labels.size) - 1)
  var found = [(u32(0), u32(0)); lane_count], class_count: Size = 0, left = used
  while left != 0 {
    class = class_by_lane[masks.first_set_bit(left)]
    lanes = left & masks.bitmask_x32(lane => class_by_lane[lane] == class)
    found[class_count] = (class, lanes)
    class_count += 1
    left ^= lanes
    if @classes[class].unmailable_layouts.size > 0 {
      @reject_unmailable(plan, labels, counts, class, lanes)
    }
  }

  @uncounted[..@alike.size].fill(used)
  while @first_uncounted() is some(first) {
    pages = counts.at(first)[masks.first_set_bit(@uncounted[first])]
    anywhere = @find_alike(counts, pages)
    if pages == unprintable {
      earliest = earliest_of(labels)
      for place, lanes in @alike {
        reject(edit @unprintable_by_place[place], labels, lanes, earliest)
      }

      continue
    }

    for (class, lanes) in found[..class_count] {
      if lanes & anywhere != 0 { @add_to_bin(Bin { kind: class, pages }, lanes) }
    }
  }

  if @bin_counts.size * @alike.size > plan.max_counts { @settle(plan) }
}

// Returns the totals for each layout.
pub fn Tally.finish(take self, plan: Plan) -> List<Totals> {
  @settle(plan)
  for layout, place in plan.paginator.places {
    @totals[layout].unprintable = @unprintable_by_place[place]
  }

  @totals
}
