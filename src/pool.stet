// Statements wait in pools until there are enough to sort into batches of about the same length.
import ./backward { Depths }
import ./batch as batches { Batch, Span, lane_count }
import ./counts as page_counts { PageCounts }
import ./heights
import ./paginator as paginators { Paginator }
import ./scanner { Line, Scan }

// Long statements are rare, so they have a pool of their own, where they wait for others like them.
const long_rows = 256

// A pool is paginated once it has this many statements, or this many rows. A larger one gives more
// even batches, but that's only worth the memory if each goes through many geometries.
data Capacity { statements: Size, rows: Size }

fn capacity_for(paginator: Paginator) -> Capacity {
  if paginator.slot_count >= 32 {
    Capacity { statements: 64 * lane_count, rows: 1 << 19 }
  } else {
    Capacity { statements: 32 * lane_count, rows: 1 << 17 }
  }
}

// Rows are copied in runs of this many, so that most statements take the same branches.
const run_rows = heights.spare_rows

data Waiting<T> { span: Span, label: T }

// `rows` only grows, and `used` says how much of it is in use.
type Pool<T> { rows: List<u16> = [], used: Size = 0, waiting: List<Waiting<T>> = [] }

// A label is whatever the caller needs to know about a statement once its pages are counted.
pub type Pools<T> {
  by_length: List<Pool<T>> = [Pool<T> {}, Pool<T> {}],
  batch: Batch,
  depths: Depths = Depths(),
  counts: PageCounts = PageCounts {},
}

pub fn Pools.new<T>(take batch: Batch) -> Pools<T> { Pools<T> { batch } }

// Returns the statements' positions, longest first, so that a batch with lanes to spare is short.
fn by_size<T: Plain>(waiting: [Waiting<T>]) -> List<u16> {
  if waiting.first() is some(first) and first.span.size >= long_rows {
    return List.filled_by(waiting.size, at => u16(at)).sorted_by(at => -waiting[at].span.size)
  }

  var next = [u16(0); long_rows], order = List.filled(waiting.size, u16(0)), longer: u16 = 0
  for each in waiting { next[each.span.size] += 1 }
  for size in reverse 0..long_rows { (next[size], longer) = (longer, longer + next[size]) }
  for at, each in waiting {
    order[next[each.span.size]] = u16(at)
    next[each.span.size] += 1
  }

  order
}

fn Pools.paginate<T: Plain>(
  edit self,
  which: Size,
  paginator: Paginator,
  counted: fn([T], PageCounts),
) {
  edit pool = @by_length[which]
  var labels = [(pool.waiting.first() else return).label; lane_count]
  order = by_size(pool.waiting)
  for chosen in order.chunks(lane_count) {
    var spans = [Span {}; lane_count]
    for lane, at in chosen {
      (spans[lane], labels[lane]) = (pool.waiting[at].span, pool.waiting[at].label)
    }

    @batch.load(pool.rows, spans)
    paginator.count_pages(edit @batch, pool.rows, edit @depths, edit @counts)
    counted(labels[..chosen.size], @counts)
  }

  pool.used = 0
  pool.waiting.clear()
}

// Adds lines until a pool is full. Returns the next line, and which pool that is.
simd fn Pools.fill<T: Plain>(
  edit self,
  scan: Scan,
  from: Size,
  capacity: Capacity,
  label_of: fn(Size, Line) -> T,
) -> (Size, Size?) {
  for index in from..scan.lines.size {
    line = scan.lines[index]
    size = line.end_row - line.first_row
    which = Int(size >= long_rows)
    edit pool = @by_length[which]
    start = pool.used
    pool.used += size
    if pool.rows.size < pool.used + run_rows { pool.rows.grow_to(pool.used + 32 * run_rows, 0) }
    for at in 0..size by run_rows {
      source = scan.rows[line.first_row + at..line.first_row + at + run_rows]
      edit target = pool.rows[start + at..start + at + run_rows]
      for vector in 0..run_rows by lane_count {
        var rows = [u16(0); lane_count]
        for k in 0..lane_count { rows[k] = source[vector + k] }
        for k in 0..lane_count { target[vector + k] = rows[k] }
      }
    }

    pool.waiting.push(Waiting { span: Span { start, size }, label: label_of(index, line) })
    count = pool.waiting.size
    if count == capacity.statements or (pool.used >= capacity.rows and count % lane_count == 0) {
      return (index + 1, which)
    }
  }

  (scan.lines.size, none)
}

// Adds a scan's statements. When a pool fills, each batch's labels and counts are passed to
// `counted`.
pub fn Pools.add<T: Plain>(
  edit self,
  scan: Scan,
  paginator: Paginator,
  label_of: fn(Size, Line) -> T,
  counted: fn([T], PageCounts),
) {
  var next: Size = 0
  while next < scan.lines.size {
    (reached, full) = @fill(scan, next, capacity_for(paginator), label_of)
    if full is some(which) { @paginate(which, paginator, counted) }
    next = reached
  }
}

// Paginates the statements that are still waiting.
pub fn Pools.finish<T: Plain>(edit self, paginator: Paginator, counted: fn([T], PageCounts)) {
  for which in 0..@by_length.size { @paginate(which, paginator, counted) }
}
