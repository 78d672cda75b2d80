// Counts each kind of envelope and insert. Leaflets make that depend on all of a statement's tags,
// so it costs more than the totals do, and is only done for a few layouts.
import ./bins { Bin, Bins }
import ./job as jobs { Job, Layout }

// These are in the job's order.
pub data Supplies { envelopes: List<Int>, inserts: List<Int> }

pub fn Supplies.new(job: Job) -> Supplies {
  Supplies { envelopes: job.envelopes.map(_ => 0), inserts: job.inserts.map(_ => 0) }
}

pub fn Supplies.add(edit self, other: Supplies) {
  for kind, count in other.envelopes { @envelopes[kind] += count }
  for kind, count in other.inserts { @inserts[kind] += count }
}

// How many statements have each set of tags and number of pages, under one layout.
pub type Census { bins: Bins = Bins(), counts: List<Int> = [] }

pub fn Census.new() -> Census { Census {} }

pub inline fn Census.add(edit self, tag_set: u32, pages: u32) {
  number = @bins.number(Bin { kind: tag_set, pages })
  if number == @counts.size { @counts.push(0) }
  @counts[number] += 1
}

// The layout has to be usable for these statements.
pub fn Census.supplies(self, job: Job, layout: Layout, tag_sets: [List<Size>]) -> Supplies {
  var supplies = Supplies(job)
  for number, bin in @bins.all {
    pieces = job.pack(layout, tag_sets[bin.kind], bin.pages) else panic("the layout is usable")
    for piece in pieces {
      for kind, envelope in job.envelopes {
        if piece.envelope.name == envelope.name { supplies.envelopes[kind] += @counts[number] }
      }

      for insert in piece.contents.inserts {
        for kind, listed in job.inserts {
          if insert.name == listed.name { supplies.inserts[kind] += @counts[number] }
        }
      }
    }
  }

  supplies
}
