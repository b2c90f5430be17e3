// A board lists offers and swaps with the barrow apart, as they're saved. The page reads both from
// here, as one list.
import ../../share/board { Board }
import ../../share/terms { BarrowSwap, Offer, Swap, Verdict }

// A turn on which a player tried for a swap, whether or not it was made.
pub type Barter = offer(Offer) | barrow_swap(BarrowSwap)

// A swap that was made, from one trader's side.
pub data Trade { key order: Size, given: Size, received: Size, verdict: Verdict }

// The offers come first, and then the swaps with the barrow.
pub fn barters_in(game: Board) -> List<Barter> {
  game.offers.map(offer => Barter.offer(offer))
    + game.barrow_swaps.map(made => Barter.barrow_swap(made))
}

pub fn Barter.turn(self) -> Size {
  match self {
    :offer(offer) => offer.turn
    :barrow_swap(made) => made.turn
  }
}

// It's none if no swap was made, or if this player had no part in it.
pub fn Barter.trade_by(self, seat: Size) -> Trade? {
  match self {
    :offer(offer) => {
      :accepted(outcome) = offer.status else return none
      Swap { proposer, given, responder, wanted } = offer.swap
      order = outcome.order
      if seat == proposer {
        return Trade { order, given, received: wanted, verdict: outcome.for_proposer }
      }

      if seat != responder { return none }
      Trade { order, given: wanted, received: given, verdict: outcome.for_responder }
    }
    :barrow_swap(made) => {
      if seat != made.seat { return none }
      Trade { order: made.order, given: made.given, received: made.taken, verdict: made.verdict }
    }
  }
}

// In the order in which they were made, which needn't be that of the offers.
pub fn trades_by(game: Board, seat: Size) -> List<Trade> {
  barters_in(game).filter_map(barter => barter.trade_by(seat)).sorted_by(trade => trade.order)
}
