// One pass over a mailing, which paginates every statement under some geometries. Each core hands
// the counts of pages to a collector of its own.
import ./batch { Batch }
import ./counts { PageCounts }
import ./job { Job }
import ./mailing { Mailing }
import ./paginator { Paginator }
import ./pool { Pools }
import ./scanner { Scan }

// Each scan goes to `learn`, `tune_pools` and `label_lines`, in that order. Its statements then
// wait in the pools, so a batch can have those of several scans, in any order.
pub trait Collector {
  // What it needs to know about a statement once its pages are counted.
  type Label: Plain

  // Takes all the sets of tags so far, for the collector's `TagSets`.
  learn(edit self, tag_sets: [List<Size>])

  tune_pools(self, edit _pools: Pools<Self.Label>, _scan: Scan) {}
  label_lines(edit self, scan: Scan) -> List<Self.Label>
  add_batch(edit self, labels: [Self.Label], counts: PageCounts)
}

type Worker<C: Collector> { collector: C, pools: Pools<C.Label> }

fn Worker.add_scan<C: Collector>(edit self, paginator: Paginator, scan: Scan) {
  @collector.learn(scan.tag_sets)
  @collector.tune_pools(edit @pools, scan)
  added = @collector.label_lines(scan)
  @pools.add(scan, added, paginator, (labels, counts) => @collector.add_batch(labels, counts))
}

fn Worker.finish<C: Collector>(take self, paginator: Paginator) -> C {
  @pools.finish(paginator, (labels, counts) => @collector.add_batch(labels, counts))
  take @collector
}

// Returns what each core's collector finished with.
pub fn run<C: Collector, R: Copy + Owned>(
  job: Job,
  paginator: Paginator,
  mailing: Mailing,
  begin: pure fn() -> C,
  finish: pure fn(take C) -> R,
) -> List<R> {
  mailing.fold(
    job.inserts,
    () => Worker { collector: begin(), pools: Pools.new<C.Label>(Batch(job.rules)) },
    (edit worker, scan) => worker.add_scan(paginator, scan),
    (take worker) => finish(worker.finish(paginator)),
  )
}
