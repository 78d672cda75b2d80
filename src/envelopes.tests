import sim

const letter = Envelope {
  name: "letter",
  max_sheets: 6,
  grams: 5,
  price: 0.02,
  postage: [Band { up_to_grams: 20, price: 0.50 }, Band { up_to_grams: 50, price: 0.80 }],
}

const flat = Envelope {
  name: "flat",
  max_sheets: 20,
  grams: 10,
  price: 0.10,
  postage: [Band { up_to_grams: 60, price: 1.50 }, Band { up_to_grams: 100, price: 1.50 }],
}

fn notice(name: Str, grams: Weight) -> Insert { Insert { name, kind: :notice, grams } }
fn leaflet(name: Str, grams: Weight) -> Insert { Insert { name, kind: :leaflet, grams } }

fn packed(
  sheets: Size,
  take inserts: List<Insert> = [],
  envelopes: [Envelope] = [flat, letter],
) -> Text? {
  pieces = try pack(envelopes, Contents { sheets, sheet_grams: 5, inserts })
  pieces.map(described).join(", ")
}

fn described(piece: Piece) -> Text {
  names = piece.contents.inserts.map(insert => "+{insert.name}").join("")
  "{piece.envelope.name} {piece.contents.sheets}{names} {piece.postage.text().without_trailing_zeros()}"
}

test "one more sheet can reach a dearer band or a larger envelope" {
  expect packed(3) == "letter 3 0.5"
  expect packed(4) == "letter 4 0.8"
  expect packed(6) == "letter 6 0.8"
  expect packed(7) == "flat 7 1.5"
}

test "a notice goes in whatever it costs, and a leaflet only for free" {
  expect packed(3, [notice("terms", 0.001)]) == "letter 3+terms 0.8"
  expect packed(3, [leaflet("loan", 0.001)]) == "letter 3 0.5"
  expect packed(2, [leaflet("loan", 5)]) == "letter 2+loan 0.5"
  expect packed(2, [leaflet("loan", 5), notice("terms", 1)]) == "letter 2+terms 0.5"
}

test "a leaflet never takes a larger envelope, but may cross into a band of the same price" {
  expect packed(6, [leaflet("loan", 1)]) == "letter 6 0.8"
  expect packed(10, [leaflet("loan", 40)]) == "flat 10+loan 1.5"
}

test "leaflets are offered a place in order" {
  expect packed(1, [leaflet("a", 6), leaflet("b", 5), leaflet("c", 4)]) == "letter 1+a+c 0.5"
}

test "a long statement is split, and each insert is sent once" {
  expect packed(18) == "flat 18 1.5"
  expect packed(36, [notice("terms", 5), leaflet("loan", 5)])
    == "flat 17+terms 1.5, flat 18 1.5, letter 1+loan 0.5"
}

test "notices that no envelope can carry are refused, and not left out" {
  expect packed(1, [notice("terms", 85)]) == "flat 1+terms 1.5"
  expect packed(1, [notice("terms", 85.001)]) is none
  expect packed(1, [Insert { ..notice("terms", 1), sheets: 20 }]) is none
}

fn limited(envelope: Envelope, max_inserts: InsertLimit) -> Envelope {
  Envelope { ..envelope, max_inserts }
}

test "each insert takes one place, and one that stays out takes none" {
  two = [limited(letter, 2)]
  (thick, light) = (Insert { ..leaflet("thick", 1), sheets: 3 }, [leaflet("a", 1), leaflet("b", 1)])
  expect packed(1, [thick] + light, two) == "letter 1+thick+a 0.5"
  expect packed(4, [thick] + light, two) == "letter 4+a+b 0.8"
  expect packed(1, [leaflet("heavy", 11)] + light, two) == "letter 1+a+b 0.5"
  expect packed(1, light, [flat, limited(letter, 0)]) == "letter 1 0.5"
}

test "a notice gets a place ahead of the leaflets that are listed before it" {
  inserts = [leaflet("a", 1), leaflet("b", 1), notice("terms", 1)]
  expect packed(1, inserts, [limited(letter, 2)]) == "letter 1+terms+a 0.5"
}

test "notices go in an envelope that has places for them all, or else nothing is sent" {
  notices = [notice("terms", 1), notice("tax", 1)]
  expect packed(1, notices, [flat, limited(letter, 1)]) == "flat 1+terms+tax 1.5"
  expect packed(each(1, 30), notices, [limited(flat, 1), limited(letter, 1)]) is none

  // Only the first envelope of a split needs those places.
  expect packed(21, notices, [limited(flat, 0), limited(letter, 2)])
    == "letter 4+terms+tax 0.8, flat 17 1.5"
}

fn any_grams(most: Int) -> Weight { Grams.units(1000 * (1 + Sim.below(most))) }

fn any_envelope(name: Str) -> Envelope {
  var band = Band { up_to_grams: 1, price: 0 }, postage = List<Band>()
  for _ in 0..=Sim.below(3) {
    band = Band {
      up_to_grams: band.up_to_grams + any_grams(15),
      price: band.price + Money.units(Sim.below(3)),
    }

    postage.push(band)
  }

  Envelope {
    name,
    max_sheets: 1 + Sim.below(9),
    max_inserts: if Sim.below(2) == 0 { none } else { Sim.below(4) },
    grams: any_grams(3),
    price: Money.units(Sim.below(3)),
    postage,
  }
}

fn model_postage(envelope: Envelope, contents: Contents) -> Money? {
  var grams: Grams = envelope.grams + contents.sheet_grams * contents.sheets
  var sheets: Int = contents.sheets
  for insert in contents.inserts {
    grams += insert.grams
    sheets += insert.sheets
  }

  if sheets > envelope.max_sheets { return none }
  if envelope.max_inserts is some(limit) and contents.inserts.size > limit { return none }
  for band in envelope.postage {
    if grams <= band.up_to_grams { return band.price }
  }

  none
}

fn model_cost(piece: (Envelope, Contents)) -> Money {
  piece.0.price + (model_postage(piece.0, piece.1) else panic("the piece was sealed"))
}

fn model_piece(envelopes: [Envelope], contents: Contents) -> (Envelope, Contents)? {
  fitting = envelopes.filter(envelope => model_postage(envelope, contents) is not none)
  fitting.map(envelope => (copy envelope, copy contents)).min_by(model_cost)
}

// Returns every way to share out the sheets.
fn model_splits(envelopes: [Envelope], required: Contents) -> List<List<(Envelope, Contents)>> {
  if required.sheets == 0 { return [[]] }
  var all = List<List<(Envelope, Contents)>>()
  for sheets in 1..=required.sheets {
    first = model_piece(envelopes, Contents { ..required, sheets }) else continue
    left = Contents { ..required, sheets: required.sheets - sheets, inserts: [] }
    for rest in model_splits(envelopes, left) { all.push([copy first] + rest) }
  }

  all
}

fn model_pack(envelopes: [Envelope], wanted: Contents) -> List<(Envelope, Contents)>? {
  required = Contents { ..wanted, inserts: wanted.inserts.filter(insert => insert.kind is :notice) }
  all = model_splits(envelopes, required)
  var pieces = copy try all.min_by(
    split => (
      split.size > 1,
      split.sum(model_cost),
      split.size,
      split.map(piece => -piece.1.sheets),
    )
  )

  for extra in wanted.inserts.filter(insert => insert.kind is :leaflet) {
    for edit piece in pieces {
      heavier = Contents { ..piece.1, inserts: piece.1.inserts + [extra] }
      if model_postage(piece.0, heavier) != model_postage(piece.0, piece.1) { continue }
      piece.1 = heavier
      break
    }
  }

  pieces
}

test "packing matches a model" (_run: u16) {
  envelopes = List.filled_by(1 + Sim.below(3), at => any_envelope("e{at}"))
  inserts = List.filled_by(Sim.below(5), at => Insert {
    name: "i{at}",
    kind: sim.one_of(InsertKind.all),
    grams: any_grams(4),
    sheets: 1 + Sim.below(2),
  })

  wanted = Contents { sheets: 1 + Sim.below(12), sheet_grams: any_grams(3), inserts }
  found = pack(envelopes, wanted)
  expect found.map(pieces => pieces.map(piece => (copy piece.envelope, copy piece.contents)))
    == model_pack(envelopes, wanted)
  for piece in found else [] {
    expect model_postage(piece.envelope, piece.contents) == piece.postage
  }
}
