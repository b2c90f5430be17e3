// What can be worked out from a player's trades and their verdicts.
import ../../share/terms { Verdict }
import ./barters { Trade }

// Follows what one of a player's first two objects was traded for, as from a spoon to a bicycle.
pub fn journey(trades: [Trade], start: Size) -> List<Size> {
  var steps: List<Size> = [start]
  for trade in trades {
    if steps.last() == trade.given { steps.push(trade.received) }
  }

  steps
}

// Returns the verdict that a swap would get, if a chain of earlier ones settles it.
pub fn foresee(trades: [Trade], given: Size, received: Size) -> Verdict? {
  match (
    at_least_as_good(trades, given).has(received),
    at_least_as_good(trades, received).has(given),
  ) {
    (true, true) => :equal
    (true, false) => :better
    (false, true) => :worse
    (false, false) => none
  }
}

// No chain is longer than the list of trades, so that many passes find them all.
fn at_least_as_good(trades: [Trade], object: Size) -> Set<Size> {
  var found = Set.of([object])
  for _ in trades {
    for trade in trades {
      if trade.verdict is not :worse and found.has(trade.given) { found.add(trade.received) }
      if trade.verdict is not :better and found.has(trade.received) { found.add(trade.given) }
    }
  }

  found
}
