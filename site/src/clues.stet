// A player's trades, and what they can be sure of from the verdicts.
import ../../share/terms { BarrowSwap, Offer, Swap, Verdict }

// A swap that was made, from one trader's side.
pub data Trade { key order: Size, given: Size, received: Size, verdict: Verdict }

// In the order in which they were made, which needn't be that of the offers.
pub fn trades_by(offers: [Offer], barrow_swaps: [BarrowSwap], seat: Size) -> List<Trade> {
  (
    offers.filter_map(offer => trade_in(offer, seat)) + barrow_trades_by(barrow_swaps, seat)
  ).sorted_by(trade => trade.order)
}

pub fn barrow_trades_by(barrow_swaps: [BarrowSwap], seat: Size) -> List<Trade> {
  barrow_swaps.filter(made => made.seat == seat).map(made => Trade {
    order: made.order,
    given: made.given,
    received: made.taken,
    verdict: made.verdict,
  })
}

pub fn trade_in(offer: Offer, seat: Size) -> Trade? {
  :accepted(outcome) = offer.status else return none
  Swap { proposer, given, responder, wanted } = offer.swap
  order = outcome.order
  if seat == proposer {
    return Trade { order, given, received: wanted, verdict: outcome.for_proposer }
  }

  if seat != responder { return none }
  Trade { order, given: wanted, received: given, verdict: outcome.for_responder }
}

// Follows what one of a player's first two objects was traded for, as from a spoon to a bicycle.
pub fn journey(trades: [Trade], start: Size) -> List<Size> {
  var steps: List<Size> = [start]
  for trade in trades {
    if steps.last() == trade.given { steps.push(trade.received) }
  }

  steps
}

// Returns the verdict that a swap would get, if a chain of earlier ones settles it.
pub fn foresee(trades: [Trade], given: Size, received: Size) -> Verdict? {
  match (
    at_least_as_good(trades, given).has(received),
    at_least_as_good(trades, received).has(given),
  ) {
    (true, true) => :equal
    (true, false) => :better
    (false, true) => :worse
    (false, false) => none
  }
}

// No chain is longer than the list of trades, so that many passes find them all.
fn at_least_as_good(trades: [Trade], object: Size) -> Set<Size> {
  var found = Set.of([object])
  for _ in trades {
    for trade in trades {
      if trade.verdict is not :worse and found.has(trade.given) { found.add(trade.received) }
      if trade.verdict is not :better and found.has(trade.received) { found.add(trade.given) }
    }
  }

  found
}
