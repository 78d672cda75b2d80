// What statements take and cost under one layout.
import ./envelopes { Amount, Piece, amount_of }
import ./job as jobs { Layout }
import ./rejects { Rejects }

pub data Totals {
  pages: Int = 0,
  sheets: Int = 0,
  envelopes: Int = 0,
  materials: Amount = 0,  // This is for the sheets and the envelopes.
  postage: Amount = 0,

  // These statements are left out of the figures above. The first kind can't be laid out within
  // the rules, and the second has no envelope that can carry its notices and one sheet.
  unprintable: Rejects = Rejects {},
  unmailable: Rejects = Rejects {},
}

// Prices one statement that's been packed.
pub fn Totals.of(layout: Layout, pages: Size, pieces: [Piece]) -> Totals {
  sheets = pieces.sum(piece => piece.contents.sheets)
  Totals {
    pages,
    sheets,
    envelopes: pieces.size,
    materials: amount_of(layout.sheet_price) * sheets
      + pieces.sum(piece => amount_of(piece.envelope.price)),
    postage: pieces.sum(piece => amount_of(piece.postage)),
  }
}

pub fn Totals.cost(self) -> Amount { @materials + @postage }

pub fn Totals.is_usable(self) -> Bool { @unprintable.count == 0 and @unmailable.count == 0 }

// Adds all but the rejects, this many times.
pub fn Totals.add_mailed(edit self, other: Totals, times: Int) {
  @pages += other.pages * times
  @sheets += other.sheets * times
  @envelopes += other.envelopes * times
  @materials += other.materials * times
  @postage += other.postage * times
}

pub fn Totals.add(edit self, other: Totals) {
  @add_mailed(other, 1)
  @unprintable.add(other.unprintable)
  @unmailable.add(other.unmailable)
}
