// Counts each kind of envelope and insert. Leaflets make that depend on all of a statement's tags,
// so it costs more than the totals do, and is only done for a few layouts.
import ./bins { few_pages }
import ./envelopes { Piece }
import ./job as jobs { Job, Layout }

// These are in the job's order.
pub data Supplies { envelopes: List<Int>, inserts: List<Int> }

pub fn Supplies.new(job: Job) -> Supplies {
  Supplies { envelopes: job.envelopes.map(_ => 0), inserts: job.inserts.map(_ => 0) }
}

pub fn Supplies.add(edit self, other: Supplies) {
  for kind, count in other.envelopes { @envelopes[kind] += count }
  for kind, count in other.inserts { @inserts[kind] += count }
}

// Adds this many statements, which each have these pieces.
pub fn Supplies.add_pieces(edit self, job: Job, pieces: [Piece], count: Int) {
  for piece in pieces {
    for kind, envelope in job.envelopes {
      if piece.envelope.name == envelope.name { @envelopes[kind] += count }
    }

    for insert in piece.contents.inserts {
      for kind, listed in job.inserts {
        if insert.name == listed.name { @inserts[kind] += count }
      }
    }
  }
}

// How many statements have each set of tags and number of pages, under one layout.
pub type Census { short: List<[Int; few_pages]> = [], long: Map<(u32, u32), Int> = Map() }

pub fn Census.new() -> Census { Census {} }

pub inline fn Census.add(edit self, tag_set: u32, pages: u32) {
  if pages >= few_pages { return @long.increment((tag_set, pages)) }
  if tag_set >= @short.size { @short.grow_to(Int(tag_set) + 1, [0; few_pages]) }
  @short[tag_set][pages] += 1
}

fn packed(job: Job, layout: Layout, tags: [Size], pages: Size) -> List<Piece> {
  job.pack(layout, tags, pages) else panic("the layout was found to be usable")
}

// Passes on the pages, the pieces and the number of each kind of statement. The layout has to be
// usable for them all.
pub fn Census.pack_each(
  self,
  job: Job,
  layout: Layout,
  tag_sets: [List<Size>],
  add: fn(Size, [Piece], Int),
) {
  for tag_set, counts in @short {
    for pages, count in counts {
      if count > 0 {
        add(pages, packed(job, layout, tag_sets[tag_set], pages), count)
      }
    }
  }

  for (tag_set, pages), count in @long {
    add(pages, packed(job, layout, tag_sets[tag_set], pages), count)
  }
}

pub fn Census.supplies(self, job: Job, layout: Layout, tag_sets: [List<Size>]) -> Supplies {
  var supplies = Supplies(job)
  @pack_each(job, layout, tag_sets, (_, pieces, count) => supplies.add_pieces(job, pieces, count))
  supplies
}
