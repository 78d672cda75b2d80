// Numbers a manifest's bins, which depend on a statement's layout as well as its tags and pages.
import ../bins { Bin, Bins }

// The layout is known by its position among the members.
pub data LayoutBin { member: Size, tag_set: Size, pages: u32 }

pub type MemberCount = Size where it > 0

// Each pair of a set of tags and a member is a kind of bin.
pub type LayoutBins { pub readonly member_count: MemberCount, bins: Bins = Bins() }

pub fn LayoutBins.new(member_count: MemberCount) -> LayoutBins { LayoutBins { member_count } }

pub fn LayoutBins.count(self) -> Size { @bins.all.size }

pub fn LayoutBins.at(self, number: Size) -> LayoutBin {
  bin = @bins.all[number]
  kind = Int(bin.kind)
  LayoutBin { member: kind % @member_count, tag_set: kind / @member_count, pages: bin.pages }
}

pub spec fn LayoutBins.get(self, number: Int) -> LayoutBin? {
  if 0 <= number < @count() { @at(number) } else { none }
}

// Says that every bin has the number that it had.
pub spec fn LayoutBins.keeps(self, was: LayoutBins) -> Bool {
  @member_count == was.member_count and was.bins.all.is_prefix_of(@bins.all)
}

// The bin is added if it's new.
pub inline fn LayoutBins.number(edit self, bin: LayoutBin) -> Size {
  proved require bin.member < @member_count
  claim result < @count() and @at(result) == bin and @keeps(old self)

  @bins.number(Bin { kind: u32(bin.tag_set * @member_count + bin.member), pages: bin.pages })
}
