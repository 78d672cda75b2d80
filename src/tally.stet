// Counts one core's statements at each of the paginator's places. A statement's cost depends only
// on its pages and its class of notices, so it's counted in a bin for those, which a ledger prices.
part proofs/tally

import masks
import ./batch { LaneSet, lane_count }
import ./bins { Bin, Bins }
import ./counts as page_counts { PageCounts, unprintable }
import ./labels { BatchClasses, Label, are_lanes_of, first_lanes, has_class }
import ./paginator as paginators { Paginator }
import ./rejects { Rejects, reject_at_each_place }

// How many statements are in a bin at each of the paginator's places. Most bins are those of long
// statements and never have many, so `earlier` is empty until it's needed.
pub type BinCounts { recent: List<u8>, most: Int = 0, earlier: List<Int> = [] }
  claim every count in @recent { count <= @most }

pub spec fn BinCounts.count(self, place: Int) -> Int {
  (@recent.get(place) else 0) + (@earlier.get(place) else 0)
}

// Adds those of each place's lanes that are among `chosen`.
inline fn BinCounts.add(edit self, by_place: [LaneSet], chosen: LaneSet) {
  require by_place.size == @recent.size
  claim every place, lanes in by_place {
    @count(place) == (old self).count(place) + (lanes & chosen).count_ones()
  }

  limit = u8.max_value() - chosen.count_ones()
  if @most > limit and @earlier.is_empty() { @most = @recent.max() else 0 }
  if @most > limit { @set_aside() }

  @most += chosen.count_ones()  // So none of these wraps.
  spec so_far = @recent
  edit recent = @recent[..by_place.size]
  for place, lanes in by_place {
    invariant every other, count in recent {
      count <= @most
        and count
          == so_far[other] + if other < place { (by_place[other] & chosen).count_ones() } else { 0 }
    }

    recent[place] +%= u8((lanes & chosen).count_ones())
  }
}

// Moves the recent counts to `earlier`.
inline fn BinCounts.set_aside(edit self) {
  claim @most == 0 and @recent.size == old @recent.size
  claim every place in 0..@recent.size { @count(place) == (old self).count(place) }

  @earlier.grow_to(@recent.size, 0)
  for place, edit count in @earlier[..@recent.size] { count += @recent[place] }
  @recent.fill(0)
  @most = 0
}

pub fn BinCounts.at(self, place: Size) -> Int {
  claim result == @count(place)

  Int(@recent[place]) + if @earlier.is_empty() { 0 } else { @earlier[place] }
}

pub type Tally {
  pub readonly bins: Bins = Bins(),  // A bin's kind is its class.
  pub readonly bin_counts: List<BinCounts> = [],
  pub readonly unprintable_by_place: List<Rejects>,

  // These are scratch space, with a batch's lanes at each slot, and at each place.
  as_many: List<LaneSet>,
  one_fewer: List<LaneSet>,
  uncounted: List<LaneSet>,
  alike: List<LaneSet>,
}
  claim @bin_counts.size == @bins.all.size

// How many statements are in this bin, at this place.
spec fn Tally.count(self, bin: Bin, place: Int) -> Int {
  count_in(@bins.all, @bin_counts, bin, place)
}

pub fn Tally.new(paginator: Paginator) -> Tally {
  places = paginator.place_count
  Tally {
    unprintable_by_place: List.filled(places, Rejects {}),
    as_many: List.filled(paginator.slot_count, 0),
    one_fewer: List.filled(paginator.slot_count, 0),
    uncounted: List.filled(places.round_up(16), 0),
    alike: List.filled(places, 0),
  }
}

// Each bin has a count for every place.
pub fn Tally.counts_held(self) -> Size { @bin_counts.size * @alike.size }

pub fn Tally.drop_bins(edit self) { (@bins, @bin_counts) = (Bins(), []) }

// Adds those of the `alike` lanes that are among `lanes`.
inline fn Tally.add_to_bin(edit self, bin: Bin, lanes: LaneSet) {
  claim every other: Bin {
    every place, alike in @alike {
      @count(other, place)
        == (old self).count(other, place)
          + if other == bin { (alike & lanes).count_ones() } else { 0 }
    }
  }

  number = @bins.number(bin)
  if number == @bin_counts.size {
    @bin_counts.push(BinCounts { recent: List.filled(@alike.size, 0) })
  }

  @bin_counts[number].add(@alike, lanes)
}

// Moves the lanes that have this many pages from `uncounted` to `alike`, and returns them all.
inline fn Tally.find_alike(edit self, counts: PageCounts, pages: u32) -> LaneSet {
  require @as_many.size > 0, @alike.size % @as_many.size == 0
  require @alike.size == counts.one_more.size, @alike.size <= @uncounted.size
  claim @alike.size == old @alike.size and @uncounted.size == old @uncounted.size
  claim every place, alike in @alike {
    is_split((old @uncounted)[place], alike, @uncounted[place], counts, place, pages)
      and is_among(alike, result)
  }

  counts.find_in_slots(pages, edit @as_many)
  counts.find_in_slots(Int(pages) - 1, edit @one_fewer)

  slot_count = @as_many.size
  var anywhere: LaneSet = 0, start: Size = 0
  for run in 0..@alike.size / slot_count {
    invariant start == run * slot_count and start <= @alike.size
    invariant every place in start..@alike.size { @uncounted[place] == (old @uncounted)[place] }
    invariant every place in 0..start {
      is_split((old @uncounted)[place], @alike[place], @uncounted[place], counts, place, pages)
        and is_among(@alike[place], anywhere)
    }

    end = start + slot_count

    anywhere |= move_matches(
      edit @uncounted[start..end],
      edit @alike[start..end],
      counts.one_more[start..end],
      @as_many,
      @one_fewer,
    )

    start = end
  }

  anywhere
}

// Does that for one place of each slot.
inline fn move_matches(
  edit uncounted: [LaneSet],
  edit alike: [LaneSet],
  one_more: [LaneSet],
  as_many: [LaneSet],
  one_fewer: [LaneSet],
) -> LaneSet {
  require uncounted.size == alike.size == one_more.size == as_many.size == one_fewer.size
  claim every slot, lanes in alike {
    is_moved(
      (old uncounted)[slot],
      lanes,
      uncounted[slot],
      one_more[slot],
      as_many[slot],
      one_fewer[slot],
    ) and is_among(lanes, result)
  }

  var anywhere: LaneSet = 0
  for slot, more in one_more {
    lanes = uncounted[slot] & ((as_many[slot] & ~more) | (one_fewer[slot] & more))
    alike[slot] = lanes
    uncounted[slot] ^= lanes
    anywhere |= lanes
  }

  anywhere
}

inline fn Tally.first_uncounted(self) -> Size? {
  require @uncounted.size % 16 == 0
  claim match result {
    some(place) => place < @uncounted.size and @uncounted[place] != 0
    none => every lanes in @uncounted { lanes == 0 }
  }

  for run in 0..@uncounted.size / 16 {
    sets = @uncounted.chunk(run, 16)
    found = masks.bitmask_x16(k => sets[k] != 0)
    if found != 0 { return 16 * run + found.trailing_zeros() }
  }

  none
}

// A batch as the claims see it.
spec data CountedBatch { labels: List<Label>, counts: PageCounts }

spec fn CountedBatch.has_pages(self, lane: Int, place: Int, pages: Int) -> Bool {
  0 <= lane < min(@labels.size, lane_count) and @counts.pages_at(place, lane) == pages
}

// How many of its statements belong in this bin, at this place.
spec fn CountedBatch.count(self, bin: Bin, place: Int) -> Int {
  opaque

  range_list(0, lane_count)
    .count(lane => @has_pages(lane, place, bin.pages) and has_class(@labels, lane, bin.kind))
}

spec fn CountedBatch.count_unprintable(self, place: Int) -> Int {
  opaque

  range_list(0, lane_count).count(lane => @has_pages(lane, place, unprintable))
}

// Adds the `alike` lanes, which all have this many pages, to their classes' bins.
inline fn Tally.bin_alike(
  edit self,
  classes: BatchClasses,
  pages: u32,
  anywhere: LaneSet,
  batch: ProofOnly<CountedBatch>,
) {
  proved require classes.are_those_of(batch.labels, 0)
  proved require every place, alike in @alike {
    batch.are_lanes_with(alike, place, pages) and is_among(alike, anywhere)
  }

  claim every bin: Bin {
    every place in 0..@alike.size {
      @count(bin, place)
        == (old self).count(bin, place)
          + if bin.pages == pages { batch.count(bin, place) } else { 0 }
    }
  }

  for index, (class, lanes) in classes.found[..classes.count] {
    invariant every bin: Bin {
      every place in 0..@alike.size {
        is_done = bin.pages == pages and classes.has(bin.kind, index)
        @count(bin, place)
          == (old self).count(bin, place) + if is_done { batch.count(bin, place) } else { 0 }
      }
    }

    proof bin_is_counted(batch, Bin { kind: class, pages }, @alike, lanes, anywhere)
    if lanes & anywhere != 0 { @add_to_bin(Bin { kind: class, pages }, lanes) }
  }

  proof other_classes_are_empty(batch, classes)
}

// Statements of about one length have just a few different counts, so this takes each in turn and
// finds all of its lanes at once.
pub inline fn Tally.count_batch(
  edit self,
  labels: [Label],
  classes: BatchClasses,
  counts: PageCounts,
) {
  require labels.size <= lane_count,
    @unprintable_by_place.size == @alike.size == counts.one_more.size
  proved require classes.are_those_of(labels, 0)
  spec batch = CountedBatch { labels, counts }
  spec places = counts.one_more.size

  // At each place, each statement is counted just once: in its own bin, or else as unprintable.
  claim every bin: Bin {
    every place in 0..places {
      @count(bin, place)
        == (old self).count(bin, place)
          + if bin.pages == unprintable { 0 } else { batch.count(bin, place) }
    }
  }

  claim @unprintable_by_place.size == places and every place, rejects in @unprintable_by_place {
    rejects.count == (old @unprintable_by_place)[place].count + batch.count_unprintable(place)
  }

  @uncounted[..@alike.size].fill(first_lanes(labels.size))
  spec var done = SpecSet<Int>()
  while @first_uncounted() is some(first) {
    invariant places <= @uncounted.size
      and every place in 0..places { batch.are_lanes_without(@uncounted[place], place, done) }
    invariant every bin: Bin {
      every place in 0..places {
        is_done = bin.pages != unprintable and done.has(bin.pages)
        @count(bin, place)
          == (old self).count(bin, place) + if is_done { batch.count(bin, place) } else { 0 }
      }
    }

    invariant every place, rejects in @unprintable_by_place {
      more = if done.has(unprintable) { batch.count_unprintable(place) } else { 0 }
      rejects.count == (old @unprintable_by_place)[place].count + more
    }

    lane = masks.first_set_bit(@uncounted[..@alike.size][first])
    pages = counts.at(first)[lane]
    prove has_bit32(@uncounted[first], lane) and not done.has(pages)
    anywhere = @find_alike(counts, pages)
    spec done = done.with_key(pages)
    if pages == unprintable {
      prove every place, alike in @alike {
        alike.count_ones() == batch.count_unprintable(place)
      } by {
        ones_are_counted(alike, at => batch.has_pages(at, place, unprintable))
      }

      reject_at_each_place(edit @unprintable_by_place, labels, @alike)
    } else {
      @bin_alike(classes, pages, anywhere, proof_only(batch))
    }
  }

  proof nothing_is_left(batch, places, done)
}
