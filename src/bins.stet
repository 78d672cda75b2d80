// Numbers the bins that statements fall in. Those in a bin are of one kind and have as many pages,
// so they're all packed alike.

// Nearly every statement has fewer pages than this, and so finds its bin without hashing.
pub const few_pages = 8

pub data Bin { kind: u32, pages: u32 }

pub type Bins {
  pub readonly all: List<Bin> = [],
  numbers: Map<u64, u32> = Map(),
  short_numbers: List<u32> = [],  // These count from 1, and 0 is for a bin that's still to come.
}

pub fn Bins.new() -> Bins { Bins {} }

inline fn Bin.slot(self) -> Size { Int(@kind) * few_pages + @pages }

// Returns the bin's position in `all`, where it's added if it's new.
pub inline fn Bins.number(edit self, bin: Bin) -> Size {
  if bin.pages < few_pages and @short_numbers.get(bin.slot()) is some(found) and found > 0 {
    return found - 1
  }

  @look_up(bin)
}

fn Bins.look_up(edit self, bin: Bin) -> Size {
  next = u32(@all.size)
  if bin.pages < few_pages {
    @short_numbers.grow_to(bin.slot() + 1, 0)
    @short_numbers[bin.slot()] = next + 1
  } else {
    known = @numbers.get_or_insert((u64(bin.kind) << 32) | bin.pages, next)
    if known < next { return known }
  }

  @all.push(bin)
  next
}
