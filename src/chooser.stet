// Applies a mix's rule to the statements that one core reads. A statement's cost depends only on
// its pages and its notices, so each such bin is priced once under each layout.
import ./batch { lane_count }
import ./bins { Bin, Bins }
import ./counts as page_counts { PageCounts }
import ./envelopes { Amount }
import ./job as jobs { Job, Layout, Mix }
import ./mix as mixes { cost_under, house }

// What each bin costs under one layout. A bin's kind is its class of notices.
type PriceList { bins: Bins = Bins(), costs: List<Amount?> = [] }

inline fn PriceList.cost(
  edit self,
  job: Job,
  layout: Layout,
  classes: [List<Size>],
  bin: Bin,
) -> Amount? {
  number = @bins.number(bin)
  if number == @costs.size {
    @costs.push(cost_under(job, layout, classes[bin.kind], bin.pages))
  }

  @costs[number]
}

pub type Chooser {
  job: read Job,
  pub readonly mix: Mix,
  pub readonly tag_sets: List<List<Size>> = [],
  class_by_tag_set: List<u32> = [],
  classes: List<List<Size>> = [],
  class_numbers: Map<List<Size>, u32> = Map(),
  price_lists: List<PriceList>,
  costs: List<Amount?>,  // This is scratch space, for one statement.
}

pub fn Chooser.new(job: Job, mix: Mix) -> Chooser {
  Chooser { job, mix, price_lists: mix.map(_ => PriceList {}), costs: List.filled(mix.size, none) }
}

// Takes a scan's sets of tags, which begin with those of the earlier scans.
pub fn Chooser.learn(edit self, tag_sets: [List<Size>]) {
  for tags in tag_sets[@tag_sets.size..] {
    notices = @job.notices_among(tags)
    class = @class_numbers.get_or_insert(notices, u32(@classes.size))
    if class == @classes.size { @classes.push(notices) }
    @class_by_tag_set.push(class)
    @tag_sets.push(tags)
  }
}

// A statement's layout, and its pages there. It has no saving if it was rescued.
pub data Choice { member: Size, pages: u32, saving: Amount? }

// A batch's counts of pages under one layout.
pub type LanePages = [u32; lane_count]

// Chooses for the statement in this lane. Returns none if it can't be sent.
pub fn Chooser.choose(edit self, tag_set: u32, by_member: [LanePages], lane: Size) -> Choice? {
  class = @class_by_tag_set[tag_set]
  for at, member in @mix {
    bin = Bin { kind: class, pages: by_member[at][lane] }
    @costs[at] = @price_lists[at].cost(@job, member.layout, @classes, bin)
  }

  member = try mixes.choose(@mix, @tag_sets[tag_set], @costs)
  cost = @costs[member] else panic("the chosen layout can send it")
  Choice {
    member,
    pages: by_member[member][lane],
    saving: @costs[house].map(usual => usual - cost),
  }
}
