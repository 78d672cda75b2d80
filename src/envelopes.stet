// Puts a statement's sheets and inserts into envelopes, and finds their postage.
part proofs/envelopes

import json { Json }
import ./splits { Rate, Run }

pub type Money = Decimal(4)
pub type Grams = Decimal(3)

// These are the ranges of one item in a job.
pub type Price = Money where 0 <= it <= 1_000_000
pub type Weight = Grams where 0.001 <= it <= 1_000_000
pub type Thickness = Int where 1 <= it <= 1_000_000  // This is counted in sheets.
pub type InsertLimit = Int where 0 <= it <= 1000

// A sum of prices, in Money's units. A mailing at the highest prices would overflow a Money.
pub type Amount = distinct i128

pub fn amount_of(price: Price) -> Amount { Amount(price.units) }

pub data Band { up_to_grams: Weight, price: Price }

// The price is that of the empty envelope.
pub data Envelope {
  name: Text,
  max_sheets: Thickness,
  max_inserts: InsertLimit? = none,
  grams: Weight,
  price: Price,
  postage: List<Band>,
}
  where postage.size > 0, "needs a postage band",
    is_rising(postage), "each postage band must be heavier than the last, and no cheaper"

pub type InsertKind = notice | leaflet
pub type Audience = everyone | tagged

pub data Insert {
  name: Text,
  kind: InsertKind,
  to: Audience = :everyone,
  grams: Weight,
  sheets: Thickness = 1,
}

pub Envelope is Json { null_is_none = false }
pub Insert is Json

fn is_rising(bands: [Band]) -> Bool {
  every at in 1..bands.size {
    bands[at - 1].up_to_grams < bands[at].up_to_grams and bands[at - 1].price <= bands[at].price
  }
}

// Says that this is the price of the lightest band that covers the weight.
spec fn is_postage_for(bands: [Band], milligrams: Int, price: Price) -> Bool {
  any band in bands {
    band.price == price and milligrams <= band.up_to_grams.units and every other in bands {
      other.up_to_grams.units < milligrams or band.up_to_grams <= other.up_to_grams
    }
  }
}

// The weight includes the envelope's own.
fn Envelope.postage_for(self, grams: Grams) -> Price? {
  claim (result is none) == every band in @postage { band.up_to_grams < grams }
  claim if result is some(price) { is_postage_for(@postage, grams.units, price) }
  claim if result is some(price) {
    every band in @postage { band.up_to_grams < grams or price <= band.price }
  }

  @postage.first_where(band => grams <= band.up_to_grams)?.price
}

// Each insert takes one place, however thick it is.
fn Envelope.has_places_for(self, inserts: [Insert]) -> Bool {
  @max_inserts is not some(limit) or inserts.size <= limit
}

// What goes into one envelope.
pub data Contents { sheets: Size, sheet_grams: Weight, inserts: List<Insert> }

fn Contents.thickness(self) -> Int { @sheets + @inserts.sum(insert => insert.sheets) }

fn Contents.grams(self) -> Grams {
  @sheet_grams * @sheets + @inserts.sum(insert => insert.grams)
}

// What the envelope would weigh with these contents. The claims use this, and not the code's sums.
spec fn milligrams(envelope: Envelope, contents: Contents) -> Int {
  envelope.grams.units
    + contents.sheets * contents.sheet_grams.units
    + contents.inserts.sum(insert => insert.grams.units)
}

// The claims use this, and not the code's own test.
spec fn is_over_limit(envelope: Envelope, inserts: [Insert]) -> Bool {
  envelope.max_inserts is some(limit) and inserts.size > limit
}

// Says that the envelope has room, places and a postage band for these inserts and one sheet.
pub spec fn can_carry(envelope: Envelope, sheet_grams: Weight, inserts: [Insert]) -> Bool {
  weight = envelope.grams.units + sheet_grams.units + inserts.sum(insert => insert.grams.units)
  1 + inserts.sum(insert => insert.sheets) <= envelope.max_sheets
    and not is_over_limit(envelope, inserts)
    and any band in envelope.postage { weight <= band.up_to_grams.units }
}

// A filled envelope.
pub type Piece {
  pub readonly envelope: Envelope,
  pub readonly contents: Contents,
  pub readonly postage: Price,
}
  // No envelope is overfilled, or goes out with the wrong postage.
  claim @contents.sheets + @contents.inserts.sum(insert => insert.sheets) <= @envelope.max_sheets
  claim if @envelope.max_inserts is some(limit) { @contents.inserts.size <= limit }
  claim is_postage_for(@envelope.postage, milligrams(@envelope, @contents), @postage)
  // Nobody pays more than some band would charge.
  claim every band in @envelope.postage {
    band.up_to_grams.units < milligrams(@envelope, @contents) or @postage <= band.price
  }

pub fn Piece.grams(self) -> Grams {
  claim result.units == milligrams(@envelope, @contents)

  @envelope.grams + @contents.grams()
}

// Says that the envelope has room for this many sheets with these inserts, within this band.
spec fn fits(envelope: Envelope, band: Band, sheets: Int, like: Contents) -> Bool {
  sheets + like.inserts.sum(insert => insert.sheets) <= envelope.max_sheets
    and not is_over_limit(envelope, like.inserts)
    and envelope.grams.units
        + sheets * like.sheet_grams.units
        + like.inserts.sum(insert => insert.grams.units)
      <= band.up_to_grams.units
}

spec fn Piece.cost(self) -> Int { @envelope.price.units + @postage.units }

// Returns none if the contents are too thick or too heavy, or have too many inserts.
fn Envelope.seal(self, take contents: Contents) -> Piece? {
  claim if result is some(piece) { piece.envelope == self and piece.contents == old contents }
  claim (result is not none)
    == any band in @postage { fits(self, band, old contents.sheets, old contents) }

  if contents.thickness() > @max_sheets or not @has_places_for(contents.inserts) { return none }
  postage = try @postage_for(@grams + contents.grams())
  Piece { envelope: self, contents, postage }
}

// Uses the envelope that's cheapest with its postage, or the first of those that tie.
fn best_piece(envelopes: [Envelope], contents: Contents) -> Piece? {
  claim if result is some(piece) { envelopes.has(piece.envelope) and piece.contents == contents }
  claim every envelope in envelopes {
    every band in envelope.postage {
      if fits(envelope, band, contents.sheets, contents) {
        result is some(piece) and piece.cost() <= envelope.price.units + band.price.units
      }
    }
  }

  var sealed = envelopes.filter_map(envelope => envelope.seal(contents))
  cheapest = try sealed.find_min_by(piece => piece.envelope.price + piece.postage)
  sealed.swap_remove(cheapest)
}

// Returns none unless a sheet can go with these inserts within this band.
fn Envelope.rate(self, band: Band, like: Contents) -> Rate? {
  claim (result is not none) == fits(self, band, 1, like)
  claim if result is some(rate) { is_rate_of(rate, self, band, like) }

  if not @has_places_for(like.inserts) { return none }
  spare_grams = band.up_to_grams - @grams - like.inserts.sum(insert => insert.grams)
  spare_sheets = @max_sheets - like.inserts.sum(insert => insert.sheets)
  sheets = min(spare_sheets, spare_grams.units / like.sheet_grams.units)
  if sheets < 1 { none } else { Rate { sheets, price: (@price + band.price).units } }
}

// Returns the rates for any number of sheets of this paper, with these inserts.
fn rates_for(envelopes: [Envelope], like: Contents) -> List<Rate> {
  claim are_real(result, envelopes, like) and are_complete(result, envelopes, like)

  var rates = List<Rate>()
  for at, envelope in envelopes {
    invariant are_real(rates, envelopes, like) and are_complete(rates, envelopes[..at], like)

    rates.append(envelope.postage.filter_map(band => envelope.rate(band, like)))
  }

  splits.worthwhile(rates)
}

pub spec fn copies(inserts: [Insert], insert: Insert) -> Int {
  inserts.count(each => each == insert)
}

pub spec fn copies_sent(pieces: [Piece], insert: Insert) -> Int {
  pieces.sum(piece => copies(piece.contents.inserts, insert))
}

// Fills the envelopes of a split. The first run is the one envelope that has the inserts.
fn seal_runs(envelopes: [Envelope], required: Contents, runs: [Run]) -> List<Piece> {
  proved require runs.size > 0 and runs[0].count == 1, splits.sheets_in(runs) == required.sheets
  proved require every at, run in runs { is_real(run.rate, envelopes, required.share(at, run)) }
  claim result.size >= runs.size and is_packing(result, envelopes, required)
  claim every insert: Insert {
    copies_sent(result, insert) == copies(required.inserts, insert)
  }

  claim splits.score_of(cost_of(result), result.size) <= splits.total_score(runs)

  var pieces = List<Piece>()
  for at, run in runs {
    invariant pieces.size >= at and (at > 0 or pieces.size == 0)
    invariant at == 0 or pieces[0].contents.inserts == required.inserts
    invariant every piece in pieces {
      envelopes.has(piece.envelope)
        and piece.contents.sheets > 0
        and piece.contents.sheet_grams == required.sheet_grams
    }

    invariant pieces.sum(piece => piece.contents.sheets) == splits.sheets_in(runs[..at])
    invariant every insert: Insert {
      copies_sent(pieces, insert) == if at == 0 { 0 } else { copies(required.inserts, insert) }
    }

    invariant splits.score_of(cost_of(pieces), pieces.size) <= splits.total_score(runs[..at])

    sealed = best_piece(envelopes, required.share(at, run)) else panic("an envelope has this rate")
    spec earlier = pieces
    pieces.grow_by(run.count, sealed)
    proof run_is_added(earlier, pieces, sealed, run)
  }

  pieces
}

// What goes into each envelope of the run at this position.
fn Contents.share(self, at: Size, run: Run) -> Contents {
  Contents { ..self, sheets: run.rate.sheets, inserts: if at == 0 { @inserts } else { [] } }
}

// Packs what has to be sent: whole if some envelope can take it, and otherwise in the cheapest
// split, with the inserts in the first envelope.
fn pack_required(envelopes: [Envelope], required: Contents) -> List<Piece>? {
  claim if result is some(pieces) { is_packing(pieces, envelopes, required) }

  claim if result is some(pieces) {
    every insert: Insert {
      copies_sent(pieces, insert) == copies(required.inserts, insert)
    }
  }

  claim (result is not none)
    == (required.sheets > 0
      and any envelope in envelopes { can_carry(envelope, required.sheet_grams, required.inserts) })

  claim if result is some(pieces) {
    every other: List<Piece> {
      if is_packing(other, envelopes, required) { is_as_good(pieces, other) }
    }
  }

  if required.sheets == 0 { return none }
  if take best_piece(envelopes, required) is some(whole) { return [whole] }

  first_rates = rates_for(envelopes, required)
  if first_rates.is_empty() { return none }
  rates = rates_for(envelopes, Contents { ..required, inserts: [] })
  pieces = seal_runs(envelopes, required, splits.cheapest(first_rates, rates, required.sheets))
  proof no_split_is_better(envelopes, required, first_rates, rates, pieces)
  pieces
}

spec fn has_all_sheets(pieces: [Piece], whole: Contents) -> Bool {
  pieces.sum(piece => piece.contents.sheets) == whole.sheets
    and every piece in pieces { piece.contents.sheet_grams == whole.sheet_grams }
}

// Says that this is an allowed way to send these sheets and notices, whole or split.
spec fn is_packing(pieces: [Piece], envelopes: [Envelope], required: Contents) -> Bool {
  pieces.size > 0
    and pieces[0].contents.inserts == required.inserts
    and has_all_sheets(pieces, required)
    and every piece in pieces { envelopes.has(piece.envelope) and piece.contents.sheets > 0 }
}

spec fn cost_of(pieces: [Piece]) -> Int { pieces.sum(piece => piece.cost()) }

// Going whole comes first, then the cost, and then the number of envelopes.
spec fn is_as_good(pieces: [Piece], other: [Piece]) -> Bool {
  if (pieces.size == 1) != (other.size == 1) { return pieces.size == 1 }
  cost_of(pieces) < cost_of(other)
    or (cost_of(pieces) == cost_of(other) and pieces.size <= other.size)
}

// Returns this piece with the leaflet in it, if that has a place and rides for free.
fn Piece.with_leaflet(self, leaflet: Insert) -> Piece? {
  claim (result is not none) == @can_take(leaflet)

  heavier = try @envelope.seal(Contents { ..@contents, inserts: @contents.inserts + [leaflet] })
  if heavier.postage == @postage { heavier } else { none }
}

// Says that the same envelopes go for the same postage, and that nothing was taken out of them.
spec fn only_gained_inserts(after: [Piece], before: [Piece]) -> Bool {
  after.size == before.size and every at, piece in after {
    piece.postage == before[at].postage
      and piece.envelope == before[at].envelope
      and piece.contents.sheets == before[at].contents.sheets
      and piece.contents.sheet_grams == before[at].contents.sheet_grams
      and every insert in before[at].contents.inserts { piece.contents.inserts.has(insert) }
  }
}

// Says that the piece has a place and room for the leaflet, at the same postage.
spec fn Piece.can_take(self, leaflet: Insert) -> Bool {
  heavier = Contents { ..@contents, inserts: @contents.inserts + [leaflet] }
  any band in @envelope.postage {
    band.price <= @postage and fits(@envelope, band, heavier.sheets, heavier)
  }
}

// Puts the leaflet in the first piece that has a place for it and carries it for free, if any does.
fn offer(edit pieces: List<Piece>, leaflet: Insert) {
  claim only_gained_inserts(pieces, old pieces)
  claim every insert: Insert {
    copies_sent(pieces, insert) <= copies_sent(old pieces, insert) + Int(insert == leaflet)
  }

  claim every at, was in old pieces {
    is_first = was.can_take(leaflet)
      and every earlier in (old pieces)[..at] { not earlier.can_take(leaflet) }
    pieces[at].contents.inserts
      == if is_first { was.contents.inserts + [leaflet] } else { was.contents.inserts }
  }

  for at in 0..pieces.size {
    if pieces[at].with_leaflet(leaflet) is some(heavier) {
      pieces[at] = heavier
      return
    }
  }
}

pub spec fn notices_in(inserts: [Insert]) -> [Insert] {
  inserts.filter(insert => insert.kind is :notice)
}

fn Contents.without_leaflets(self) -> Contents {
  claim result.inserts == notices_in(@inserts)
  claim result.sheets == @sheets and result.sheet_grams == @sheet_grams
  claim every insert in result.inserts { insert.kind is not :leaflet }
  claim every insert in @inserts {
    if insert.kind is :notice { result.inserts.has(insert) }
  }

  Contents { ..self, inserts: @inserts.filter(insert => insert.kind is :notice) }
}

// Packs a statement with its notices, and then offers each leaflet a place, in the order given.
// Returns none if no envelope can carry the notices and one sheet.
pub fn pack(envelopes: [Envelope], wanted: Contents) -> List<Piece>? {
  // Every sheet and every notice is sent.
  claim if result is some(pieces) { has_all_sheets(pieces, wanted) }
  claim if result is some(pieces) {
    pieces.size > 0 and every insert in wanted.inserts {
      if insert.kind is :notice { pieces[0].contents.inserts.has(insert) }
    }
  }

  // Only these envelopes are used, and no insert is sent twice, or unless it was asked for.
  claim if result is some(pieces) {
    every piece in pieces { envelopes.has(piece.envelope) }
  }

  claim if result is some(pieces) {
    every insert: Insert {
      copies_sent(pieces, insert) <= copies(wanted.inserts, insert)
    }
  }

  // However many sheets there are, they're sent just if one of them can go with the notices.
  claim (result is not none)
    == (wanted.sheets > 0 and any envelope in envelopes {
      can_carry(envelope, wanted.sheet_grams, notices_in(wanted.inserts))
    })

  // The statement goes whole if it can, and otherwise no allowed split costs less.
  claim if result is some(pieces) {
    every other: List<Piece> {
      if is_packing(other, envelopes, wanted.without_leaflets()) { is_as_good(pieces, other) }
    }
  }

  // The envelopes and their postage are just what they'd be if there were no leaflets.
  claim match pack_required(envelopes, wanted.without_leaflets()) {
    some(bare) => result is some(pieces) and only_gained_inserts(pieces, bare)
    none => result is none
  }

  var pieces = try pack_required(envelopes, wanted.without_leaflets())
  for at, insert in wanted.inserts {
    invariant every other: Insert {
      offered = if other.kind is :notice { wanted.inserts[..] } else { wanted.inserts[..at] }
      copies_sent(pieces, other) <= copies(offered, other)
    }

    prove wanted.inserts[..at + 1] == wanted.inserts[..at] + [insert]
    if insert.kind is :leaflet { offer(edit pieces, insert) }
  }

  pieces
}
