// Applies a mix's rule to the statements that one core reads. A statement's cost depends only on
// its pages and its notices, so each such bin is priced once under each layout.
import ./batch { Lane, lane_count }
import ./bins { Bin, Bins }
import ./counts as page_counts { unprintable }
import ./envelopes { Amount }
import ./job as jobs { Job, Layout, Mix }
import ./mix as mixes { cost_under, house }
import ./tag_sets { TagSets }

// What each bin costs under one layout. A bin's kind is its class of notices.
type PriceList { bins: Bins = Bins(), costs: List<Amount?> = [] }

spec fn PriceList.is_right(self, job: Job, layout: Layout, classes: [List<Size>]) -> Bool {
  @costs.size == @bins.all.size and every number, bin in @bins.all {
    bin.kind < classes.size
      and @costs[number] == cost_under(job, layout, classes[bin.kind], bin.pages)
  }
}

inline fn PriceList.cost(
  edit self,
  job: Job,
  layout: Layout,
  classes: [List<Size>],
  bin: Bin,
) -> Amount? {
  proved require @is_right(job, layout, classes) and bin.kind < classes.size
  claim @is_right(job, layout, classes)
  claim result == cost_under(job, layout, classes[bin.kind], bin.pages)

  number = @bins.number(bin)
  if number == @costs.size {
    @costs.push(cost_under(job, layout, classes[bin.kind], bin.pages))
  }

  @costs[number]
}

pub type Chooser {
  pub readonly mix: Mix,
  pub readonly tag_sets: TagSets,
  price_lists: List<PriceList>,
  pub readonly costs: List<Amount?>,  // These are the last statement's.
}
  claim @price_lists.size == @mix.size
    and @costs.size == @mix.size
    and every at, prices in @price_lists {
      prices.is_right(@tag_sets.job, @mix[at].layout, @tag_sets.classes)
    }

pub fn Chooser.new(job: Job, mix: Mix) -> Chooser {
  Chooser {
    mix,
    tag_sets: TagSets(job),
    price_lists: mix.map(_ => PriceList {}),
    costs: List.filled(mix.size, none),
  }
}

pub fn Chooser.learn(edit self, tag_sets: [List<Size>]) { @tag_sets.learn(tag_sets) }

// A statement's layout, and its pages there. It has no saving if it was rescued.
pub data Choice { member: Size, pages: u32, saving: Amount? }

// A batch's counts of pages under one layout.
pub type LanePages = [u32; lane_count]

// Chooses for the statement in this lane. Returns none if it can't be sent.
pub fn Chooser.choose(edit self, tag_set: u32, by_member: [LanePages], lane: Lane) -> Choice? {
  // The choice depends only on this statement's tags and pages, whatever came before it.
  claim result?.member == mixes.choose(@mix, @tag_sets.all[tag_set], @costs)
  claim every at, cost in @costs {
    notices = @tag_sets.job.notices_among(@tag_sets.all[tag_set])
    cost == cost_under(@tag_sets.job, @mix[at].layout, notices, by_member[at][lane])
  }

  claim if result is some(choice) {
    choice.member < @mix.size and choice.pages == by_member[choice.member][lane]
  }

  claim @tag_sets.job == old @tag_sets.job
    and @mix == old @mix
    and @tag_sets.all == old @tag_sets.all

  class = @tag_sets.class_of(tag_set)
  for at, member in @mix {
    bin = Bin { kind: class, pages: by_member[at][lane] }
    @costs[at] = @price_lists[at].cost(@tag_sets.job, member.layout, @tag_sets.classes, bin)
  }

  member = try mixes.choose(@mix, @tag_sets.all[tag_set], @costs)
  cost = @costs[member] else panic("the chosen layout can send it")
  Choice {
    member,
    pages: by_member[member][lane],
    saving: @costs[house].map(usual => usual - cost),
  }
}

// Returns just a statement's layout and its pages there, which are `unprintable` if none is chosen.
// A house with no fallbacks needs no prices, so it's returned even if it can't mail the statement.
pub inline fn Chooser.place(
  edit self,
  tag_set: u32,
  by_member: [LanePages],
  lane: Lane,
) -> (Size, u32) {
  require by_member.size == @mix.size
  claim result.0 < @mix.size and @mix == old @mix
  claim result.1 == by_member[result.0][lane] or (@mix.size > 1 and result.1 == unprintable)

  if @mix.size == 1 { return (house, by_member[house][lane]) }
  choice = @choose(tag_set, by_member, lane) else return (house, unprintable)
  (choice.member, choice.pages)
}
