type Object = Int where 0 <= it <= 5

// Two pairs of these objects are worth the same.
const hidden = [3, 9, 9, 14, 3, 20]

fn trade(given: Size, received: Size) -> Trade {
  gain = hidden[received] - hidden[given]
  Trade {
    order: 0,
    given,
    received,
    verdict: if gain == 0 { :equal } else if gain > 0 { :better } else { :worse },
  }
}

test "verdicts are chained, in either direction and through ties" {
  trades = [trade(3, 2), trade(1, 2), trade(0, 1), trade(0, 5)]
  expect foresee(trades, 0, 3) == :better
  expect foresee(trades, 3, 0) == :worse
  expect foresee(trades, 2, 1) == :equal
  expect foresee(trades, 5, 3) is none
  expect foresee(trades, 4, 0) is none
}

test "what's foreseen is never wrong" (
  swaps: List<(Object, Object)>,
  given: Object,
  received: Object,
) {
  foreseen = foresee(swaps.map(((a, b)) => trade(a, b)), given, received)
  expect foreseen is none or foreseen == trade(given, received).verdict
}

test "an object that comes back in the other hand joins that hand's journey" {
  trades = [trade(0, 2), trade(1, 0), trade(0, 4)]
  expect journey(trades, 0) == [0, 2] and journey(trades, 1) == [1, 0, 4]
}
