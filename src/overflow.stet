// Keeps a wide comparison small in memory without making it slow.
//
// Each bin of a tally has a count for every geometry, so with many of those and many classes of
// notices, the bins may not all fit. They're then settled early and dropped. But settling takes a
// pass over every layout, and in account order the same bins would be back after a few batches. So
// from the first overflow on, the pools are larger, and bring each class's statements out together.
import cores
import ./labels { Label }
import ./mailing { Mailing }
import ./pool { Pools, long_rows }

pub const usual_max_counts = 1 << 22

// A height and its space seldom take more of a mailing than this.
const bytes_per_row = 4

// Each core has its own copy.
pub type BinLimit {
  max_counts: Size,
  mailing_size: Size,
  core_count: Size,
  has_overflowed: Bool = false,
}

pub fn BinLimit.new(mailing: Mailing, max_counts: Size) -> BinLimit {
  BinLimit { max_counts, mailing_size: mailing.size, core_count: cores.count() }
}

// Takes how many counts the bins hold after a batch, and settles them if that's too many.
pub inline fn BinLimit.enforce(edit self, counts_held: Size, settle: fn()) {
  if counts_held <= @max_counts { return }
  settle()
  @has_overflowed = true
}

// Prepares the pools for the statements from this position on.
pub fn BinLimit.tune(self, edit pools: Pools<Label>, position: Size) {
  if not @has_overflowed { return }
  pools.allow_rows(@fair_rows(position))
  pools.sort_by(class_key)
}

// How many rows a core may keep waiting, so that it isn't left at work long after the others.
// That's its share of the rest of the mailing, or of an eighth of the whole, since small pools
// waste work.
fn BinLimit.fair_rows(self, position: Size) -> Size {
  max(@mailing_size - position, @mailing_size / 8) / @core_count / bytes_per_row
}

// A batch takes as long as its longest statement, so long ones only join those of their class that
// are within a factor of two.
fn class_key(label: Label, rows: Size) -> Int {
  shortness = u64(rows / long_rows).leading_zeros()
  (Int(shortness) << 32) + label.class
}
