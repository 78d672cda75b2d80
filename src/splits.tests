import sim

// Works out the best split of each number of sheets in turn, with every share for its first
// envelope.
fn plain_shares(first_rates: [Rate], rates: [Rate], sheets: Size) -> List<Int> {
  var best: List<(Int, List<Int>)> = [(0, [])]
  for total in 1..=sheets {
    var tried = List<(Int, Int, Int)>()
    for rate in if total == sheets { first_rates } else { rates } {
      for left in max(total - rate.sheets, 0)..total {
        tried.push((rate.price + best[left].0, best[left].1.size, left))
      }
    }

    (price, _, left) = tried.min() else panic("there's a rate")
    best.push((price, [total - left] + best[left].1))
  }

  best[sheets].1
}

test "a split is the one that a plain search finds, even if rates nearly tie" (_run: u16) {
  (per_sheet, spread) = (sim.one_of([0, 1, 10]), sim.one_of([1, 3, 12]))
  rates = List.filled_by(1 + Sim.below(5), _ => {
    room = 1 + Sim.below(12)
    Rate { sheets: room, price: room * per_sheet + Sim.below(spread) }
  })

  largest = worthwhile(rates)[0].sheets
  notices = Sim.below(largest)
  first_rates = rates
    .filter(rate => rate.sheets > notices)
    .map(rate => Rate { ..rate, sheets: rate.sheets - notices })
  sheets = largest - notices + 1 + Sim.below(sim.one_of([10, 200]))
  runs = cheapest(first_rates, worthwhile(rates), sheets)
  expect runs.flat_map(run => List.filled(run.count, Int(run.rate.sheets)))
    == plain_shares(first_rates, rates, sheets)
}

test "the search stops once more sheets only add envelopes at the bulk rate" {
  rates = [Rate { sheets: 8, price: 9 }, Rate { sheets: 7, price: 4 }, Rate { sheets: 5, price: 3 }]
  expect Scores(rates, 100_000).steps.size < 30
  expect cheapest(rates, rates, 7_000_000_003).map(run => (run.rate.sheets, run.count))
    == [(7, 1), (7, 999_999_998), (5, 2)]
}
