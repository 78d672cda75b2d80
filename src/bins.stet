// Numbers the bins that statements fall in. Those in a bin are of one kind and have as many pages,
// so they're all packed alike.
const cache_size = 2048

pub data Bin { kind: u32, pages: u32 }

inline fn Bin.key(self) -> u64 { (u64(@kind) << 32) | @pages }

pub type Bins {
  pub readonly all: List<Bin> = [],
  numbers: Map<u64, Size> = Map(),
  recent: List<u32> = List.filled(cache_size, 0),  // This has a likely number for each hash.
}

pub fn Bins.new() -> Bins { Bins {} }

// Returns the bin's position in `all`, where it's added if it's new.
pub inline fn Bins.number(edit self, bin: Bin) -> Size {
  slot = Int((bin.kind *% 139 +% bin.pages) % cache_size)
  likely = Int(@recent[slot])
  if @all.get(likely) is some(found) and found.key() == bin.key() {
    likely
  } else {
    @look_up(bin, slot)
  }
}

fn Bins.look_up(edit self, bin: Bin, slot: Size) -> Size {
  number = @numbers.get_or_insert(bin.key(), @all.size)
  if number == @all.size { @all.push(bin) }
  @recent[slot] = u32(number)
  number
}
