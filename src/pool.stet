// Statements wait in pools until there are enough to sort into batches of about the same length.
part proofs/pool

import ./backward { Depths }
import ./batch as batches { Batch, Span, lane_count }
import ./counts as page_counts { PageCounts }
import ./galley { Galley }
import ./heights
import ./pages { Rules }
import ./paginator as paginators { Paginator }
import ./scanner { Line, Scan }

// Long statements are rare, so they have a pool of their own, where they wait for others like them.
pub const long_rows = 256

// A pool is paginated once it has this many statements, or this many rows. A larger one gives more
// even batches, but that's only worth the memory if each goes through many geometries.
data Capacity { statements: Size, rows: Size }

fn capacity_for(paginator: Paginator) -> Capacity {
  if paginator.slot_count >= 32 {
    Capacity { statements: 64 * lane_count, rows: 1 << 19 }
  } else {
    Capacity { statements: 32 * lane_count, rows: 1 << 17 }
  }
}

// That's 4 MB, or 32,768 statements, which `largest_first` can still count in 16 bits.
const max_allowed_rows = 1 << 21
const rows_per_statement = 64

fn Pools.capacity<T>(self, paginator: Paginator) -> Capacity {
  usual = capacity_for(paginator)
  rows = min(@allowed_rows, max_allowed_rows)
  Capacity {
    statements: max(usual.statements, rows / rows_per_statement),
    rows: max(usual.rows, rows),
  }
}

// Rows are copied in runs of this many, so that most statements take the same branches.
const run_rows = heights.spare_rows

data Waiting<T> { span: Span, label: T }

// A statement as the claims see it.
pub spec data Entry<T> { label: T, rows: List<u16> }

// `rows` only grows, and `used` says how much of it is in use.
type Pool<T> {
  rows: List<u16> = [],
  used: Size = 0,
  waiting: List<Waiting<T>> = [],
  entries: ProofOnly<List<Entry<T>>> = proof_only([]),
}
  claim @used <= @rows.size and @entries.size == @waiting.size and every at, each in @waiting {
    end = each.span.start + each.span.size
    end <= @used
      and identical(@entries[at].label, each.label)
      and @entries[at].rows == @rows[each.span.start..end]
  }

// A label is whatever the caller needs to know about a statement once its pages are counted.
pub type Pools<T> {
  by_length: List<Pool<T>> = [Pool<T> {}, Pool<T> {}],
  counter: Counter,
  allowed_rows: Size = 0,
  sort_key: (fn(T, Size) -> Int)? = none,
  pub readonly added: ProofOnly<List<Entry<T>>> = proof_only([]),
  pub readonly handed_over: ProofOnly<List<Entry<T>>> = proof_only([]),
}
  // No statement is lost or repeated.
  claim @by_length.size == 2
    and is_permutation(@added, @handed_over + @by_length[0].entries + @by_length[1].entries)

// This is scratch space, which is used again for each batch.
type Counter { batch: Batch, depths: Depths = Depths(), counts: PageCounts = PageCounts {} }

pub fn Pools.new<T>(take batch: Batch) -> Pools<T> { Pools<T> { counter: Counter { batch } } }

// Lets a pool grow to this many rows, if that's more than usual.
pub fn Pools.allow_rows<T>(edit self, rows: Size) { @allowed_rows = rows }

// Brings statements out in order of a key, which takes a label and a number of rows. This also
// applies to those that are already waiting.
pub fn Pools.sort_by<T>(edit self, take key: (fn(T, Size) -> Int)?) { @sort_key = key }

// Returns the statements' positions, longest first, so that a batch with lanes to spare is short.
fn by_size<T: Plain>(waiting: [Waiting<T>]) -> List<Size> {
  claim is_order_of(result, waiting.size)

  if waiting.first() is some(first) and first.span.size >= long_rows {
    return List.filled_by(waiting.size, at => Size(at)).sorted_by(at => -waiting[at].span.size)
  }

  largest_first(waiting.map(each => u8(each.span.size)))
}

// Those with the same key are still longest first.
fn by_key<T: Plain>(waiting: [Waiting<T>], key_of: fn(T, Size) -> Int) -> List<Size> {
  claim is_order_of(result, waiting.size)

  keys = waiting.map(each => key_of(each.label, each.span.size))
  var order = by_size(waiting)
  order.sort_by_int(at => keys[at])
  order
}

// This is a counting sort.
fn largest_first(sizes: [u8]) -> List<Size> {
  claim is_order_of(result, sizes.size)

  var next = [u16(0); long_rows], order = List.filled(sizes.size, Size(0)), longer: u16 = 0
  for size in sizes { next[size] += 1 }

  for size in reverse 0..long_rows {
    invariant longer == larger_before(sizes, size - 1, sizes.size)
    invariant every other in 0..long_rows {
      next[other]
        == if other < size {
          equal_before(sizes, other, sizes.size)
        } else {
          larger_before(sizes, other, sizes.size)
        }
    }

    (next[size], longer) = (longer, longer + next[size])
  }

  for at, size in sizes {
    invariant every other in 0..long_rows { next[other] == rank(sizes, other, at) }
    invariant order.size == sizes.size
      and every done in 0..at { order.get(rank(sizes, sizes[done], done)) == done }

    prove every done in 0..at { rank(sizes, sizes[done], done) != rank(sizes, size, at) } by {
      ranks_differ(sizes, done, at)
    }

    order[next[size]] = at
    next[size] += 1
  }

  proof has_each_once(order)
  order
}

// Every batch goes to the caller through here.
inline fn hand_over<T: Plain>(
  labels: [T],
  counts: PageCounts,
  paginator: Paginator,
  rules: Rules,
  entries: ProofOnly<List<Entry<T>>>,
  counted: fn([T], PageCounts),
) {
  // Each label is in the lane that has its own statement's counts.
  proved require labels.size == entries.size
    and labels.size <= lane_count
    and every lane, entry in entries {
      galley = Galley { rows: entry.rows, rules }
      identical(labels[lane], entry.label) and every index, place in paginator.places {
        not galley.is_statement()
          or counts.pages_at(place, lane) == galley.page_count(paginator.geometries[index])
      }
    }

  counted(labels, counts)
}

// Paginates the statements at these positions.
inline fn Pool.count_batch<T: Plain>(
  self,
  chosen: [Size],
  paginator: Paginator,
  edit counter: Counter,
  counted: fn([T], PageCounts),
) -> ProofOnly<List<Entry<T>>> {
  require 0 < chosen.size <= lane_count
  proved require every at in chosen { at < @entries.size }
  claim identical(result, picked(@entries, chosen))
  claim hand_over.calls.size == 1

  var spans = [Span {}; lane_count], labels = [@waiting[chosen[0]].label; lane_count]
  for lane, at in chosen {
    invariant every done in 0..lane {
      spans[done] == @waiting[chosen[done]].span
        and identical(labels[done], @waiting[chosen[done]].label)
    }

    (spans[lane], labels[lane]) = (@waiting[at].span, @waiting[at].label)
  }

  counter.batch.load(@rows, spans)
  paginator.count_pages(edit counter.batch, @rows, edit counter.depths, edit counter.counts)
  spec entries = picked(@entries, chosen)
  prove every lane, entry in entries {
    counter.batch.galleys[lane] == Galley { rows: entry.rows, rules: counter.batch.rules }
  }

  hand_over(
    labels[..chosen.size],
    counter.counts,
    paginator,
    counter.batch.rules,
    proof_only(entries),
    counted,
  )
  proof_only(entries)
}

fn Pools.paginate<T: Plain>(
  edit self,
  which: Size,
  paginator: Paginator,
  counted: fn([T], PageCounts),
) {
  require which < 2
  claim identical(@added, old @added) and @by_length[which].entries.is_empty()
  claim identical(@by_length[1 - which], (old @by_length)[1 - which])

  edit pool = @by_length[which]
  order = match @sort_key {
    some(key_of) => by_key(pool.waiting, key_of)
    none => by_size(pool.waiting)
  }

  var done: Size = 0
  while done < order.size {
    invariant done <= order.size
      and identical(@handed_over, old @handed_over + picked(pool.entries, order[..done]))

    end = min(done + lane_count, order.size)
    entries = pool.count_batch(order[done..end], paginator, edit @counter, counted)
    @handed_over = proof_only(@handed_over + entries)
    done = end
  }

  proof picks_each_once(pool.entries, order)
  pool.clear()
}

fn Pool.clear<T>(edit self) {
  claim @entries.is_empty()

  (@used, @entries) = (0, proof_only([]))
  @waiting.clear()
}

inline fn copy_run(edit target: [u16], source: [u16]) {
  require target.size == run_rows, source.size == run_rows
  claim target == source

  for vector in 0..run_rows / lane_count {
    var rows = [u16(0); lane_count]
    for k in 0..lane_count { rows[k] = source[vector * lane_count + k] }
    for k in 0..lane_count { target[vector * lane_count + k] = rows[k] }
  }
}

inline fn Pool.push<T: Plain>(edit self, rows: [u16], line: Line, label: T) {
  claim line.first_row <= line.end_row <= rows.size
    and identical(
      @entries,
      old @entries + [Entry { label, rows: rows[line.first_row..line.end_row] }],
    )

  (start, size) = (@used, rows[line.first_row..line.end_row].size)
  if @rows.size < start + size + run_rows { @rows.grow_to(start + size + 32 * run_rows, 0) }
  var at: Size = 0
  while at < size {
    invariant every k in start..start + at { @rows[k] == rows[line.first_row + k - start] }

    source = rows[line.first_row + at..line.first_row + at + run_rows]
    copy_run(edit @rows[start + at..start + at + run_rows], source)
    at += run_rows
  }

  @used += size
  @waiting.push(Waiting { span: Span { start, size }, label })
  @entries = proof_only(@entries + [Entry { label, rows: rows[line.first_row..line.end_row] }])
}

// Adds lines until a pool is full. Returns the next line, and which pool that is.
simd fn Pools.fill<T: Plain>(
  edit self,
  scan: Scan,
  labels: [T],
  from: Size,
  capacity: Capacity,
) -> (Size, Size?) {
  require from <= scan.lines.size, labels.size == scan.lines.size
  claim from <= result.0 <= scan.lines.size and has_gained(@added, old @added, scan, from, result.0)
  claim every index in from..result.0 {
    identical(@added[old @added.size + index - from].label, labels[index])
  }

  for index in from..scan.lines.size {
    invariant has_gained(@added, old @added, scan, from, index)

    line = scan.lines[index]
    label = labels[index]
    which = Int(line.end_row - line.first_row >= long_rows)
    edit pool = @by_length[which]
    pool.push(scan.rows, line, label)
    @added = proof_only(@added + [Entry { label, rows: scan.rows[line.first_row..line.end_row] }])
    count = pool.waiting.size
    if (count >= capacity.statements or pool.used >= capacity.rows) and count % lane_count == 0 {
      return (index + 1, which)
    }
  }

  (scan.lines.size, none)
}

// Says that the entries have grown by the rows of these lines.
pub spec fn has_gained<T>(
  now: [Entry<T>],
  was: [Entry<T>],
  scan: Scan,
  from: Int,
  to: Int,
) -> Bool {
  0 <= from <= to <= scan.lines.size
    and now.size == was.size + to - from
    and every at, entry in now {
      if at < was.size {
        identical(entry, was[at])
      } else {
        line = scan.lines[from + at - was.size]
        line.first_row <= line.end_row <= scan.rows.size
          and entry.rows == scan.rows[line.first_row..line.end_row]
      }
    }
}

// Adds a scan's statements. When a pool fills, each batch's labels and counts are passed to
// `counted`.
pub fn Pools.add<T: Plain>(
  edit self,
  scan: Scan,
  labels: [T],
  paginator: Paginator,
  counted: fn([T], PageCounts),
) {
  require labels.size == scan.lines.size

  // Each line is added once, with its own rows and label.
  claim has_gained(@added, old @added, scan, 0, scan.lines.size)
  claim every index, label in labels { identical(@added[old @added.size + index].label, label) }

  var next: Size = 0
  while next < scan.lines.size {
    (reached, full) = @fill(scan, labels, next, @capacity(paginator))
    if full is some(which) { @paginate(which, paginator, counted) }
    next = reached
  }
}

// Paginates the statements that are still waiting.
pub fn Pools.finish<T: Plain>(edit self, paginator: Paginator, counted: fn([T], PageCounts)) {
  // Every statement that was added has now been handed over exactly once.
  claim is_permutation(@handed_over, old @added)

  @paginate(0, paginator, counted)
  @paginate(1, paginator, counted)
}
