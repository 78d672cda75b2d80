// How the rates stand for the envelopes, and why the best split by rates is the best of all.
part of envelopes

spec fn is_rate_of(rate: Rate, envelope: Envelope, band: Band, like: Contents) -> Bool {
  rate.price == envelope.price.units + band.price.units
    and fits(envelope, band, rate.sheets, like)
    and not fits(envelope, band, rate.sheets + 1, like)
}

spec fn is_real(rate: Rate, envelopes: [Envelope], like: Contents) -> Bool {
  any envelope in envelopes {
    any band in envelope.postage {
      fits(envelope, band, rate.sheets, like)
        and envelope.price.units + band.price.units <= rate.price
    }
  }
}

spec fn are_real(rates: [Rate], envelopes: [Envelope], like: Contents) -> Bool {
  every rate in rates { is_real(rate, envelopes, like) }
}

// Says that no band of any envelope beats the rates.
spec fn are_complete(rates: [Rate], envelopes: [Envelope], like: Contents) -> Bool {
  every envelope in envelopes {
    every band in envelope.postage {
      not fits(envelope, band, 1, like) or any rate in rates {
        not fits(envelope, band, rate.sheets + 1, like)
          and rate.price <= envelope.price.units + band.price.units
      }
    }
  }
}

proof fn run_is_added(earlier: [Piece], pieces: [Piece], sealed: Piece, run: Run) {
  require pieces.size == earlier.size + run.count, earlier.is_prefix_of(pieces)
  require every piece in pieces[earlier.size..] { piece == sealed }
  require sealed.cost() <= run.rate.price

  claim splits.score_of(cost_of(pieces), pieces.size)
    <= splits.score_of(cost_of(earlier), earlier.size)
      + splits.score_of(run.rate.price, 1) * run.count

  prove cost_of(pieces[earlier.size..]) <= run.rate.price * run.count
}

proof fn no_pieces_are_better(rates: [Rate], pieces: [Piece]) {
  require every piece in pieces {
    splits.is_offered(rates, piece.contents.sheets, piece.cost())
  }

  decreases pieces.size

  claim splits.least(rates, pieces.sum(piece => piece.contents.sheets))
    <= splits.score_of(cost_of(pieces), pieces.size)

  if pieces.last() is some(last) {
    no_pieces_are_better(rates, pieces[..pieces.size - 1])
    splits.no_envelope_is_better(
      rates,
      pieces.sum(piece => piece.contents.sheets),
      last.contents.sheets,
      last.cost(),
    )
  }
}

proof fn no_split_is_better(
  envelopes: [Envelope],
  required: Contents,
  first_rates: [Rate],
  rates: [Rate],
  pieces: [Piece],
) {
  require are_complete(first_rates, envelopes, required),
    are_complete(rates, envelopes, Contents { ..required, inserts: [] })
  require pieces.size > 1,
    every rate in first_rates {
      rate.sheets < required.sheets
        and splits.score_of(cost_of(pieces), pieces.size)
          <= splits.score_of(rate.price, 1) + splits.least(rates, required.sheets - rate.sheets)
    }

  claim every other: List<Piece> {
    if is_packing(other, envelopes, required) { is_as_good(pieces, other) }
  } by {
    (first, later) = (other[0], other[1..])

    no_pieces_are_better(rates, later)
    if first_rates.first_where(
      rate => first.contents.sheets <= rate.sheets and rate.price <= first.cost()
    ) is some(rate) {
      splits.more_costs_more(
        rates,
        required.sheets - rate.sheets,
        required.sheets - first.contents.sheets,
      )
    }
  }
}
