// One core's totals under each layout. It prices a tally's bins, packing each once for each paper.
import masks
import ./batch { LaneSet }
import ./candidates { Candidates }
import ./counts as page_counts { PageCounts, unprintable }
import ./job as jobs { Job, Layout }
import ./labels { BatchClasses, Label, earliest_of }
import ./tally as tallies { BinCounts, Tally }
import ./totals { Totals }

// Whether a class can be mailed. `Job.pack` claims that the number of pages never decides that, so
// it's found just once for each paper.
data Mailable { by_paper: List<Bool>, on_every_paper: Bool }

pub type Ledger {
  candidates: read Candidates,
  mailable_by_class: List<Mailable> = [],
  totals: List<Totals>,
}

pub fn Ledger.new(candidates: Candidates) -> Ledger {
  Ledger { candidates, totals: List.filled(candidates.job.layouts.size, Totals {}) }
}

// Takes each class's notices, beginning with the classes that it already knows.
pub fn Ledger.learn(edit self, classes: [List<Size>]) {
  job = @candidates.job
  for notices in classes[@mailable_by_class.size..] {
    by_paper = @candidates.papers.map(paper => job.pack(paper.sample, notices, 1) is not none)
    @mailable_by_class.push(Mailable { on_every_paper: not by_paper.has(false), by_paper })
  }
}

// A bin doesn't say which statements are in it, so this has to be done with each batch.
pub inline fn Ledger.reject_unmailable(
  edit self,
  labels: [Label],
  classes: BatchClasses,
  counts: PageCounts,
) {
  for (class, lanes) in classes.found[..classes.count] {
    if not @mailable_by_class[class].on_every_paper { @reject_class(labels, counts, class, lanes) }
  }
}

simd fn Ledger.reject_class(
  edit self,
  labels: [Label],
  counts: PageCounts,
  class: u32,
  lanes: LaneSet,
) {
  earliest = earliest_of(labels)
  places = @candidates.paginator.places
  for paper, can_mail in @mailable_by_class[class].by_paper {
    if can_mail { continue }
    for layout in @candidates.papers[paper].layouts {
      pages = counts.at(places[layout])
      printed = lanes & masks.bitmask_x32(lane => pages[lane] != unprintable)
      @totals[layout].unmailable.add_lanes(labels, printed, earliest)
    }
  }
}

fn totals_for_one(job: Job, layout: Layout, tags: [Size], pages: Size) -> Totals {
  // A statement is never left out, which would make its layout look cheaper.
  claim result.pages == pages and result.envelopes > 0 and 2 * result.sheets >= pages

  // It's priced from just the pieces that `Job.pack` gives, which are also what a manifest lists.
  claim job.pack(layout, tags, pages) is some(listed)
    and result.envelopes == listed.size
    and result.sheets == listed.sum(piece => piece.contents.sheets)
    and i128(result.postage) == listed.sum(piece => piece.postage.units)
    and i128(result.materials)
      == layout.sheet_price.units * result.sheets + listed.sum(piece => piece.envelope.price.units)

  pieces = job.pack(layout, tags, pages) else panic("the class was found to be mailable")
  Totals.of(layout, pages, pieces)
}

// Returns how many statements the bins with these numbers have between them, at each place.
fn counts_at(places: [Size], bin_counts: [BinCounts], numbers: [Size]) -> List<Int> {
  var sums = List.filled(places.size, 0)
  for number in numbers {
    counts = bin_counts[number]
    for at, place in places { sums[at] += counts.at(place) }
  }

  sums
}

// Moves the statements in the tally's bins into the totals.
pub fn Ledger.settle(edit self, edit tally: Tally, classes: [List<Size>]) {
  // Packing is slow, so it's only done for pages and paper that some statement really has.
  claim before totals_for_one(layout: sample, pages: priced) {
    any number, bin in old tally.bins.all {
      bin.pages == priced and any paper in old @candidates.papers {
        paper.sample == sample and any layout in paper.layouts {
          (old @candidates).paginator.places.get(layout) is some(place)
            and (old tally.bin_counts)[number].count(place) > 0
        }
      }
    }
  }

  for paper_number, paper in @candidates.papers {
    places = paper.layouts.map(layout => @candidates.paginator.places[layout])
    var by_price = Map<Totals, List<Size>>()
    for number, bin in tally.bins.all {
      counts = tally.bin_counts[number]

      // An unmailable statement adds nothing here, since it was rejected with its batch.
      if not @mailable_by_class[bin.kind].by_paper[paper_number] { continue }
      if not places.any(place => counts.at(place) > 0) { continue }

      each = totals_for_one(@candidates.job, paper.sample, classes[bin.kind], bin.pages)
      by_price.get_or_insert(each, []).push(number)
    }

    // Different notices often cost the same, and counts are much quicker to add up than totals.
    for each, numbers in by_price {
      for at, count in counts_at(places, tally.bin_counts, numbers) {
        if count > 0 { @totals[paper.layouts[at]].add_mailed(each, count) }
      }
    }
  }

  tally.drop_bins()
}

// Returns the totals for each layout.
pub fn Ledger.finish(take self, take tally: Tally, classes: [List<Size>]) -> List<Totals> {
  @settle(edit tally, classes)
  for layout, place in @candidates.paginator.places {
    @totals[layout].unprintable = tally.unprintable_by_place[place]
  }

  @totals
}
