// The rows of each bin, which are only written out once however many statements it has.
import ./cells { Ending }
import ./copying { spare_bytes }

// This is `by_bin`, laid out flat.
pub type Endings {
  pub readonly by_bin: ProofOnly<List<List<Ending>>> = proof_only([]),
  pub readonly text: List<u8> = [],
  pub readonly starts: List<Size> = [0],
  pub readonly firsts: List<Size> = [0],
}
  claim @starts.last() is some(end) and end <= @text.size
  claim @firsts.size == @by_bin.size + 1 and @firsts[@by_bin.size] == @starts.size - 1
  claim @firsts.size > @by_bin.size and every bin, endings in @by_bin {
    @firsts[bin + 1] == @firsts[bin] + endings.size
      and every piece, ending in endings { is_stored(ending, @firsts[bin] + piece, @starts, @text) }
  }

spec fn is_stored(ending: [u8], number: Int, starts: [Size], text: [u8]) -> Bool {
  0 <= number < starts.size - 1
    and starts[number] <= starts[number + 1] <= text.size
    and text[starts[number]..starts[number + 1]] == ending
}

pub fn Endings.new() -> Endings { Endings {} }

pub fn Endings.add_bin(edit self, endings: [Ending]) {
  require @starts.last() == @text.size
  claim @by_bin == old @by_bin + [endings]

  for piece, ending in endings {
    invariant @starts.size == old @starts.size + piece and @starts.last() == @text.size

    @text.extend(ending)
    @starts.push(@text.size)
  }

  @firsts.push(@starts.size - 1)
  @by_bin = proof_only(@by_bin + [endings])
}

// This comes after the last bin, so that its rows can be copied in runs too.
pub fn Endings.pad(edit self) { @text.grow_by(spare_bytes, 0) }
