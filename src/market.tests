// In a market of three, Ann starts with objects 0 and 1, Bo with 2 and 3, and Cy with 4 and 5.
const ann = 0
const bo = 1
const cy = 2

// Has whoever holds `given` offer it to whoever holds `wanted`.
pub fn offer_now(edit market: Market, given: Size, wanted: Size) {
  swap = Swap { proposer: market.holders[given], given, responder: market.holders[wanted], wanted }
  market.propose(swap, market.turn)
}

pub fn pass_to_the_end(edit market: Market) {
  while market.mover() is some(seat) { market.pass(seat, market.turn) }
}

test "a swap makes the offers for either object lapse, and leaves the rest open" {
  var market = Market(3)
  for (given, wanted) in [(0, 2), (2, 4), (5, 0), (1, 3)] { offer_now(edit market, given, wanted) }
  market.accept(bo, 0, :better, :worse)
  expect market.holders == [bo, ann, ann, bo, cy, cy]
  expect market.offers[1..].map(offer => offer.status) == [:lapsed, :lapsed, :open]
}

test "a lapsed offer stays lapsed when its objects come back" {
  var market = Market(3)
  offer_now(edit market, 0, 2)
  offer_now(edit market, 2, 4)
  market.accept(cy, 1, :equal, :equal)
  offer_now(edit market, 2, 4)
  market.accept(bo, 2, :equal, :equal)
  expect market.holders == Market(3).holders
  expect market.accept(bo, 0, :equal, :equal) fails Refusal.offer_lapsed
}

test "each mistake in an offer has its own refusal" {
  var market = Market(3)
  offer_now(edit market, 0, 2)
  swap = Swap { proposer: bo, given: 2, responder: cy, wanted: 4 }
  expect market.propose(swap, 0) fails Refusal.turn_is_over
  expect market.propose(Swap { ..swap, wanted: 6 }, 1) fails Refusal.not_a_swap
  expect market.propose(Swap { ..swap, given: 1 }, 1) fails Refusal.changed_hands
  expect market.propose(Swap { ..swap, responder: ann }, 1) fails Refusal.changed_hands
  expect offer_now(edit market, 2, 3) fails Refusal.not_a_swap
  expect offer_now(edit market, 2, 0) fails Refusal.already_offered
  expect offer_now(edit market, 4, 0) fails Refusal.not_your_turn
  market.propose(swap, 1)
}

test "only the responder answers, and only the proposer withdraws" {
  var market = Market(3)
  offer_now(edit market, 0, 2)
  expect market.accept(each(ann, cy), 0, :equal, :equal) fails Refusal.not_your_answer
  expect market.refuse(each(ann, cy), 0) fails Refusal.not_your_answer
  expect market.withdraw(each(bo, cy), 0) fails Refusal.not_your_offer
  expect market.refuse(bo, 1) fails Refusal.no_such_offer
  market.withdraw(ann, 0)
  expect market.accept(bo, 0, :equal, :equal) fails Refusal.offer_withdrawn
}

test "after six rounds, the game waits for the last answer" {
  var market = Market(3)
  offer_now(edit market, 0, 2)
  pass_to_the_end(edit market)
  expect market.turn == 18 and market.phase() is :last_call
  market.refuse(bo, 0)
  expect market.phase() is :over
  expect market.pass(ann, 18) fails Refusal.turn_is_over
}
