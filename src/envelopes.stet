// Puts a statement's sheets and inserts into envelopes, and finds their postage.
import json { Json }
import ./splits { Rate }

pub type Money = Decimal(4)
pub type Grams = Decimal(3)

// These are the ranges of one item in a job.
pub type Price = Money where 0 <= it <= 1_000_000
pub type Weight = Grams where 0.001 <= it <= 1_000_000
pub type Thickness = Int where 1 <= it <= 1_000_000  // This is counted in sheets.

// A sum of prices, in Money's units. A mailing at the highest prices would overflow a Money.
pub type Amount = distinct i128

pub fn amount_of(price: Price) -> Amount { Amount(price.units) }

pub data Band { up_to_grams: Weight, price: Price }

// The price is that of the empty envelope.
pub data Envelope {
  name: Text,
  max_sheets: Thickness,
  grams: Weight,
  price: Price,
  postage: List<Band>,
}
  where postage.size > 0, "needs a postage band",
    is_rising(postage), "each postage band must be heavier than the last, and no cheaper"

pub type InsertKind = notice | leaflet
pub type Audience = everyone | tagged

pub data Insert {
  name: Text,
  kind: InsertKind,
  to: Audience = :everyone,
  grams: Weight,
  sheets: Thickness = 1,
}

pub Envelope is Json
pub Insert is Json

fn is_rising(bands: [Band]) -> Bool {
  every at in 1..bands.size {
    bands[at - 1].up_to_grams < bands[at].up_to_grams and bands[at - 1].price <= bands[at].price
  }
}

// Says that this is the price of the lightest band that covers the weight.
spec fn is_postage_for(bands: [Band], milligrams: Int, price: Price) -> Bool {
  any band in bands {
    band.price == price and milligrams <= band.up_to_grams.units and every other in bands {
      other.up_to_grams.units < milligrams or band.up_to_grams <= other.up_to_grams
    }
  }
}

// The weight includes the envelope's own.
fn Envelope.postage_for(self, grams: Grams) -> Price? {
  claim (result is none) == every band in @postage { band.up_to_grams < grams }
  claim if result is some(price) { is_postage_for(@postage, grams.units, price) }
  claim if result is some(price) {
    every band in @postage { band.up_to_grams < grams or price <= band.price }
  }

  @postage.first_where(band => grams <= band.up_to_grams)?.price
}

// What goes into one envelope.
pub data Contents { sheets: Size, sheet_grams: Weight, inserts: List<Insert> }

fn Contents.thickness(self) -> Int { @sheets + @inserts.sum(insert => insert.sheets) }

fn Contents.grams(self) -> Grams {
  @sheet_grams * @sheets + @inserts.sum(insert => insert.grams)
}

// What the envelope would weigh with these contents. The claims use this, and not the code's sums.
spec fn milligrams(envelope: Envelope, contents: Contents) -> Int {
  envelope.grams.units
    + contents.sheets * contents.sheet_grams.units
    + contents.inserts.sum(insert => insert.grams.units)
}

// Says that the envelope has room and a postage band for these inserts and one sheet.
pub spec fn can_carry(envelope: Envelope, sheet_grams: Weight, inserts: [Insert]) -> Bool {
  weight = envelope.grams.units + sheet_grams.units + inserts.sum(insert => insert.grams.units)
  1 + inserts.sum(insert => insert.sheets) <= envelope.max_sheets
    and any band in envelope.postage { weight <= band.up_to_grams.units }
}

// A filled envelope.
pub type Piece {
  pub readonly envelope: Envelope,
  pub readonly contents: Contents,
  pub readonly postage: Price,
}
  // No envelope is overfilled, or goes out with the wrong postage.
  claim @contents.sheets + @contents.inserts.sum(insert => insert.sheets) <= @envelope.max_sheets
  claim is_postage_for(@envelope.postage, milligrams(@envelope, @contents), @postage)
  // Nobody pays more than some band would charge.
  claim every band in @envelope.postage {
    band.up_to_grams.units < milligrams(@envelope, @contents) or @postage <= band.price
  }

pub fn Piece.grams(self) -> Grams {
  claim result.units == milligrams(@envelope, @contents)

  @envelope.grams + @contents.grams()
}

// Returns none if the contents are too thick or too heavy.
fn Envelope.seal(self, take contents: Contents) -> Piece? {
  if contents.thickness() > @max_sheets { return none }
  postage = try @postage_for(@grams + contents.grams())
  Piece { envelope: self, contents, postage }
}

// Uses the envelope that's cheapest with its postage, or the first of those that tie.
fn best_piece(envelopes: [Envelope], contents: Contents) -> Piece? {
  sealed = envelopes.filter_map(envelope => envelope.seal(contents))
  sealed.min_by(piece => piece.envelope.price + piece.postage)
}

// Returns none unless a sheet can go with these inserts within this band.
fn Envelope.rate(self, band: Band, inserts_alone: Contents) -> Rate? {
  spare_grams = band.up_to_grams - @grams - inserts_alone.grams()
  sheets = min(
    @max_sheets - inserts_alone.thickness(),
    spare_grams.units / inserts_alone.sheet_grams.units,
  )
  if sheets < 1 { none } else { Rate { sheets, price: (@price + band.price).units } }
}

fn rates_with(envelopes: [Envelope], inserts_alone: Contents) -> List<Rate> {
  splits.worthwhile(
    envelopes.flat_map(
      envelope => envelope.postage.filter_map(band => envelope.rate(band, inserts_alone))
    )
  )
}

pub spec fn copies(inserts: [Insert], insert: Insert) -> Int {
  inserts.count(each => each == insert)
}

pub spec fn copies_sent(pieces: [Piece], insert: Insert) -> Int {
  pieces.sum(piece => copies(piece.contents.inserts, insert))
}

// Packs what has to be sent: whole if some envelope can take it, and otherwise in the cheapest
// split, with the inserts in the first envelope.
fn pack_required(envelopes: [Envelope], required: Contents) -> List<Piece>? {
  claim if result is some(pieces) {
    pieces.size > 0
      and pieces[0].contents.inserts == required.inserts
      and has_all_sheets(pieces, required)
      and every piece in pieces { envelopes.has(piece.envelope) }
  }

  claim if result is some(pieces) {
    every insert: Insert {
      copies_sent(pieces, insert) == copies(required.inserts, insert)
    }
  }

  claim (result is not none)
    == (required.sheets > 0
      and any envelope in envelopes { can_carry(envelope, required.sheet_grams, required.inserts) })

  if required.sheets == 0 { return none }
  if take best_piece(envelopes, required) is some(whole) { return [whole] }

  first_rates = rates_with(envelopes, Contents { ..required, sheets: 0 })
  if first_rates.is_empty() { return none }
  bare = Contents { ..required, sheets: 0, inserts: [] }
  var pieces = List<Piece>()
  for at, run in splits.cheapest(first_rates, rates_with(envelopes, bare), required.sheets) {
    contents = Contents { ..if at == 0 { required } else { bare }, sheets: run.rate.sheets }
    pieces.grow_by(
      run.count,
      best_piece(envelopes, contents) else panic("an envelope has this rate"),
    )
  }

  pieces
}

spec fn has_all_sheets(pieces: [Piece], whole: Contents) -> Bool {
  pieces.sum(piece => piece.contents.sheets) == whole.sheets
    and every piece in pieces { piece.contents.sheet_grams == whole.sheet_grams }
}

// Says that this is an allowed way to send these sheets and notices, whole or split.
spec fn is_packing(pieces: [Piece], envelopes: [Envelope], required: Contents) -> Bool {
  pieces.size > 0
    and pieces[0].contents.inserts == required.inserts
    and has_all_sheets(pieces, required)
    and every piece in pieces { envelopes.has(piece.envelope) and piece.contents.sheets > 0 }
}

spec fn cost_of(pieces: [Piece]) -> Int {
  pieces.sum(piece => piece.envelope.price.units + piece.postage.units)
}

// Going whole comes first, then the cost, and then the number of envelopes.
spec fn is_as_good(pieces: [Piece], other: [Piece]) -> Bool {
  if (pieces.size == 1) != (other.size == 1) { return pieces.size == 1 }
  cost_of(pieces) < cost_of(other)
    or (cost_of(pieces) == cost_of(other) and pieces.size <= other.size)
}

// Returns this piece with the leaflet in it, if that rides for free.
fn Piece.with_leaflet(self, leaflet: Insert) -> Piece? {
  heavier = try @envelope.seal(Contents { ..@contents, inserts: @contents.inserts + [leaflet] })
  if heavier.postage == @postage { heavier } else { none }
}

// Says that the same envelopes go for the same postage, and that nothing was taken out of them.
spec fn only_gained_inserts(after: [Piece], before: [Piece]) -> Bool {
  after.size == before.size and every at, piece in after {
    piece.postage == before[at].postage
      and piece.envelope == before[at].envelope
      and piece.contents.sheets == before[at].contents.sheets
      and piece.contents.sheet_grams == before[at].contents.sheet_grams
      and every insert in before[at].contents.inserts { piece.contents.inserts.has(insert) }
  }
}

// Puts the leaflet in the first piece that carries it for free, if any does.
fn offer(edit pieces: List<Piece>, leaflet: Insert) {
  claim only_gained_inserts(pieces, old pieces)
  claim every insert: Insert {
    copies_sent(pieces, insert) <= copies_sent(old pieces, insert) + Int(insert == leaflet)
  }

  for at in 0..pieces.size {
    if pieces[at].with_leaflet(leaflet) is some(heavier) {
      pieces[at] = heavier
      return
    }
  }
}

pub spec fn notices_in(inserts: [Insert]) -> [Insert] {
  inserts.filter(insert => insert.kind is :notice)
}

fn Contents.without_leaflets(self) -> Contents {
  claim result.inserts == notices_in(@inserts)
  claim result.sheets == @sheets and result.sheet_grams == @sheet_grams
  claim every insert in result.inserts { insert.kind is not :leaflet }
  claim every insert in @inserts {
    if insert.kind is :notice { result.inserts.has(insert) }
  }

  Contents { ..self, inserts: @inserts.filter(insert => insert.kind is :notice) }
}

// Packs a statement with its notices, and then offers each leaflet a place, in the order given.
// Returns none if no envelope can carry the notices and one sheet.
pub fn pack(envelopes: [Envelope], wanted: Contents) -> List<Piece>? {
  // Every sheet and every notice is sent.
  claim if result is some(pieces) { has_all_sheets(pieces, wanted) }
  claim if result is some(pieces) {
    pieces.size > 0 and every insert in wanted.inserts {
      if insert.kind is :notice { pieces[0].contents.inserts.has(insert) }
    }
  }

  // Only these envelopes are used, and no insert is sent twice, or unless it was asked for.
  claim if result is some(pieces) {
    every piece in pieces { envelopes.has(piece.envelope) }
  }

  claim if result is some(pieces) {
    every insert: Insert {
      copies_sent(pieces, insert) <= copies(wanted.inserts, insert)
    }
  }

  // However many sheets there are, they're sent just if one of them can go with the notices.
  claim (result is not none)
    == (wanted.sheets > 0 and any envelope in envelopes {
      can_carry(envelope, wanted.sheet_grams, notices_in(wanted.inserts))
    })

  // The statement goes whole if it can, and otherwise no allowed split costs less.
  claim if result is some(pieces) {
    every other: List<Piece> {
      if is_packing(other, envelopes, wanted.without_leaflets()) { is_as_good(pieces, other) }
    }
  }

  // The envelopes and their postage are just what they'd be if there were no leaflets.
  claim match pack_required(envelopes, wanted.without_leaflets()) {
    some(bare) => result is some(pieces) and only_gained_inserts(pieces, bare)
    none => result is none
  }

  var pieces = try pack_required(envelopes, wanted.without_leaflets())
  for at, insert in wanted.inserts {
    invariant every other: Insert {
      offered = if other.kind is :notice { wanted.inserts[..] } else { wanted.inserts[..at] }
      copies_sent(pieces, other) <= copies(offered, other)
    }

    if insert.kind is :leaflet { offer(edit pieces, insert) }
  }

  pieces
}
