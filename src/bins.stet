// Numbers the bins that statements fall in. Those in a bin are of one kind and have as many pages,
// so they're all packed alike. A kind is any small number, and each user of `Bins` says what it
// means.

// Nearly every statement has fewer pages than this, and so finds its bin without hashing.
pub const few_pages = 8

pub data Bin { kind: u32, pages: u32 }

pub type Bins {
  pub readonly all: List<Bin> = [],
  numbers: Map<u64, u32> = Map(),
  short_numbers: List<u32> = [],  // These count from 1, and 0 is for a bin that's still to come.
}
  // Each bin has one number, and each number has one bin.
  claim every number, bin in @all {
    if bin.pages < few_pages {
      @short_numbers.get(bin.slot()) is some(found) and found == number + 1
    } else {
      @numbers.get(bin.key()) is some(found) and found == number
    }
  }
  claim every slot, found in @short_numbers {
    found == 0
      or (@all.get(found - 1) is some(bin) and bin.pages < few_pages and bin.slot() == slot)
  }
  claim every key, number in @numbers { @all.get(number) is some(bin) and bin.key() == key }

pub fn Bins.new() -> Bins { Bins {} }

inline fn Bin.slot(self) -> Size { Int(@kind) * few_pages + @pages }

fn Bin.key(self) -> u64 { u64(@kind) * (1 << 32) + @pages }

pub spec fn Bins.has_numbered(self, was: Bins, bin: Bin, number: Size) -> Bool {
  @all.find(bin) == number and @all == if was.all.has(bin) { was.all } else { was.all + [bin] }
}

// Returns the bin's position in `all`, where it's added if it's new.
pub inline fn Bins.number(edit self, bin: Bin) -> Size {
  claim @has_numbered(old self, bin, result)

  if bin.pages < few_pages and @short_numbers.get(bin.slot()) is some(found) and found > 0 {
    return found - 1
  }

  @look_up(bin)
}

fn Bins.look_up(edit self, bin: Bin) -> Size {
  proved require bin.pages >= few_pages or not @all.has(bin)
  claim @has_numbered(old self, bin, result)

  next = u32(@all.size)
  if bin.pages < few_pages {
    @short_numbers.grow_to(bin.slot() + 1, 0)
    @short_numbers[bin.slot()] = next + 1
  } else {
    known = @numbers.get_or_insert((u64(bin.kind) << 32) | bin.pages, next)
    if known < next { return known }
  }

  @all.push(bin)
  next
}
