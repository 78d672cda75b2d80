// Applies a mix's rule to the statements that one core reads. A statement's cost depends only on
// its pages and its notices, so each such bin is priced once under each layout.
import ./batch { Lane, lane_count }
import ./bins { Bin, Bins }
import ./counts as page_counts { PageCounts }
import ./envelopes { Amount }
import ./job as jobs { Job, Layout, Mix }
import ./mix as mixes { cost_under, house }

// What each bin costs under one layout. A bin's kind is its class of notices.
type PriceList { bins: Bins = Bins(), costs: List<Amount?> = [] }

spec fn PriceList.is_right(self, job: Job, layout: Layout, classes: [List<Size>]) -> Bool {
  @costs.size == @bins.all.size and every number, bin in @bins.all {
    bin.kind < classes.size
      and @costs[number] == cost_under(job, layout, classes[bin.kind], bin.pages)
  }
}

inline fn PriceList.cost(
  edit self,
  job: Job,
  layout: Layout,
  classes: [List<Size>],
  bin: Bin,
) -> Amount? {
  proved require @is_right(job, layout, classes) and bin.kind < classes.size
  claim @is_right(job, layout, classes)
  claim result == cost_under(job, layout, classes[bin.kind], bin.pages)

  number = @bins.number(bin)
  if number == @costs.size {
    @costs.push(cost_under(job, layout, classes[bin.kind], bin.pages))
  }

  @costs[number]
}

pub type Chooser {
  pub readonly job: read Job,
  pub readonly mix: Mix,
  pub readonly tag_sets: List<List<Size>> = [],
  class_by_tag_set: List<u32> = [],
  classes: List<List<Size>> = [],
  class_numbers: Map<List<Size>, u32> = Map(),
  price_lists: List<PriceList>,
  pub readonly costs: List<Amount?>,  // These are the last statement's.
}
  claim @price_lists.size == @mix.size
    and @costs.size == @mix.size
    and every at, prices in @price_lists { prices.is_right(@job, @mix[at].layout, @classes) }
  claim every notices, class in @class_numbers { @classes.get(class) == notices }
  claim @class_by_tag_set.size == @tag_sets.size and every tag_set, class in @class_by_tag_set {
    @classes.get(class) == @job.notices_among(@tag_sets[tag_set])
  }

pub fn Chooser.new(job: Job, mix: Mix) -> Chooser {
  Chooser { job, mix, price_lists: mix.map(_ => PriceList {}), costs: List.filled(mix.size, none) }
}

// Takes a scan's sets of tags, which begin with those of the earlier scans.
pub fn Chooser.learn(edit self, tag_sets: [List<Size>]) {
  for tags in tag_sets[@tag_sets.size..] {
    notices = @job.notices_among(tags)
    class = @class_numbers.get_or_insert(notices, u32(@classes.size))
    if class == @classes.size { @classes.push(notices) }
    @class_by_tag_set.push(class)
    @tag_sets.push(tags)
  }
}

// A statement's layout, and its pages there. It has no saving if it was rescued.
pub data Choice { member: Size, pages: u32, saving: Amount? }

// A batch's counts of pages under one layout.
pub type LanePages = [u32; lane_count]

// Chooses for the statement in this lane. Returns none if it can't be sent.
pub fn Chooser.choose(edit self, tag_set: u32, by_member: [LanePages], lane: Lane) -> Choice? {
  // The choice depends only on this statement's tags and pages, whatever came before it.
  claim result?.member == mixes.choose(@mix, @tag_sets[tag_set], @costs)
  claim every at, cost in @costs {
    notices = @job.notices_among(@tag_sets[tag_set])
    cost == cost_under(@job, @mix[at].layout, notices, by_member[at][lane])
  }

  claim if result is some(choice) {
    choice.member < @mix.size and choice.pages == by_member[choice.member][lane]
  }

  claim @job == old @job and @mix == old @mix and @tag_sets == old @tag_sets

  class = @class_by_tag_set[tag_set]
  for at, member in @mix {
    bin = Bin { kind: class, pages: by_member[at][lane] }
    @costs[at] = @price_lists[at].cost(@job, member.layout, @classes, bin)
  }

  member = try mixes.choose(@mix, @tag_sets[tag_set], @costs)
  cost = @costs[member] else panic("the chosen layout can send it")
  Choice {
    member,
    pages: by_member[member][lane],
    saving: @costs[house].map(usual => usual - cost),
  }
}
