// The sets of tags that one core has read, by the numbers that its scans give them. Leaflets never
// change a cost, so sets that have the same notices are of one class, and are priced together.
import ./job as jobs { Job }

pub type TagSets {
  pub readonly job: read Job,
  pub readonly all: List<List<Size>> = [],
  pub readonly classes: List<List<Size>> = [],  // This has each class's notices.
  class_numbers: Map<List<Size>, u32> = Map(),
  class_by_tag_set: List<u32> = [],
}
  claim every notices, class in @class_numbers { @classes.get(class) == notices }
  claim @class_by_tag_set.size <= @all.size and every tag_set, class in @class_by_tag_set {
    @classes.get(class) == @job.notices_among(@all[tag_set])
  }

pub fn TagSets.new(job: Job) -> TagSets { TagSets { job } }

// Takes a scan's sets of tags, which begin with those of the earlier scans.
pub fn TagSets.learn(edit self, tag_sets: [List<Size>]) { @all.extend(tag_sets[@all.size..]) }

// Classes are only numbered once they're asked for, since one layout's manifest needs none.
pub inline fn TagSets.class_of(edit self, tag_set: Size) -> u32 {
  claim tag_set < @all.size and @classes.get(result) == @job.notices_among(@all[tag_set])
  claim @job == old @job and @all == old @all and (old @classes).is_prefix_of(@classes)

  while tag_set >= @class_by_tag_set.size { @classify_next() }
  @class_by_tag_set[tag_set]
}

fn TagSets.classify_next(edit self) {
  notices = @job.notices_among(@all[@class_by_tag_set.size])
  class = @class_numbers.get_or_insert(notices, u32(@classes.size))
  if class == @classes.size { @classes.push(notices) }
  @class_by_tag_set.push(class)
}

pub fn TagSets.into_list(take self) -> List<List<Size>> { @all }
