// Statements wait in pools until there are enough to sort into batches of about the same length.
import ./backward { Depths }
import ./batch as batches { Batch, Span, lane_count }
import ./paginator as paginators { PageCounts, Paginator }

// Long statements are rare, so they have a pool of their own, where they wait for others like them.
const long_rows = 256

// A pool is paginated once it has this many statements, or this many rows.
const full_count = 64 * lane_count
const full_rows = 1 << 19

// `rows` only grows, and `used` says how much of it is in use.
type Pool<T> { rows: List<u16> = [], used: Size = 0, spans: List<Span> = [], labels: List<T> = [] }

// A label is whatever the caller needs to know about a statement once its pages are counted.
pub type Pools<T> {
  by_length: List<Pool<T>> = [Pool<T> {}, Pool<T> {}],
  batch: Batch,
  depths: Depths = Depths(),
  counts: PageCounts = PageCounts {},
}

pub fn Pools.new<T>(take batch: Batch) -> Pools<T> { Pools<T> { batch } }

// Returns the positions of the spans, shortest first.
fn by_size(spans: [Span]) -> List<Size> {
  if spans.any(span => span.size >= long_rows) {
    return List.filled_by(spans.size, at => Size(at)).sorted_by(at => spans[at].size)
  }

  var next = [Size(0); long_rows + 1], order = List.filled(spans.size, Size(0))
  for span in spans { next[span.size + 1] += 1 }
  for size in 0..long_rows { next[size + 1] += next[size] }
  for at, span in spans {
    order[next[span.size]] = at
    next[span.size] += 1
  }

  order
}

fn Pools.paginate<T: Plain>(
  edit self,
  which: Size,
  paginator: Paginator,
  counted: fn([T], PageCounts),
) {
  edit pool = @by_length[which]
  pool.rows.grow_to(pool.used + lane_count, 0)
  var order = by_size(pool.spans), labels = List<T>()
  order.reverse()  // So a batch with lanes to spare has the shortest.
  for chosen in order.chunks(lane_count) {
    var spans = [Span {}; lane_count]
    labels.clear()
    for lane, at in chosen {
      spans[lane] = pool.spans[at]
      labels.push(pool.labels[at])
    }

    @batch.load(pool.rows, spans)
    paginator.count_pages(edit @batch, pool.rows, edit @depths, edit @counts)
    counted(labels, @counts)
  }

  pool.used = 0
  pool.spans.clear()
  pool.labels.clear()
}

// Adds a statement. If that fills its pool, each batch's labels and counts are passed to `counted`.
pub inline fn Pools.add<T: Plain>(
  edit self,
  label: T,
  rows: [u16],
  paginator: Paginator,
  counted: fn([T], PageCounts),
) {
  which = Int(rows.size >= long_rows)
  edit pool = @by_length[which]
  start = pool.used
  pool.used += rows.size
  pool.rows.grow_to(pool.used, 0)
  pool.rows[start..pool.used].copy_from(rows)
  pool.spans.push(Span { start, size: rows.size })
  pool.labels.push(label)
  count = pool.spans.size
  if count == full_count or (pool.used >= full_rows and count % lane_count == 0) {
    @paginate(which, paginator, counted)
  }
}

// Paginates the statements that are still waiting.
pub fn Pools.finish<T: Plain>(edit self, paginator: Paginator, counted: fn([T], PageCounts)) {
  for which in 0..@by_length.size { @paginate(which, paginator, counted) }
}
