// The rules of play. A Market has all that the players know in common, and none of their values.
import server/store
import ../share/setup { hand_size, max_players, min_players }
import ../share/terms { Offer, Outcome, Phase, Swap, Verdict, rounds }

pub type SeatCount = Int where min_players <= it <= max_players

pub table Refusal | message: Str {
  not_your_turn   | "It isn't your turn."
  turn_is_over    | "That turn is already over."
  own_turn        | "It's your own turn. Make an offer, or pass."
  too_soon        | "Their time isn't up yet."
  game_is_over    | "The game is over."
  not_a_swap      | "Offer one of your own objects for one of a rival's."
  changed_hands   | "One of those objects has just changed hands."
  already_offered | "That swap is already on offer."
  no_such_offer   | "There's no such offer."
  not_your_answer | "That offer wasn't made to you."
  not_your_offer  | "Only whoever made an offer can withdraw it."
  offer_lapsed    | "That offer has lapsed, because one of its objects changed hands."
  offer_withdrawn | "That offer has been withdrawn."
  offer_closed    | "That offer is no longer open."
}

// `holders` has the seat that holds each object.
pub type Market {
  pub readonly seats: SeatCount,
  pub readonly holders: List<Size>,
  pub readonly turn: Size = 0,
  pub readonly offers: List<Offer> = [],
  pub readonly skipped_turns: List<Size> = [],
}
  // Everyone holds exactly two objects.
  claim @holders.size == @seats * 2
  claim every seat in 0..@seats { @holders.count(holder => holder == seat) == 2 }
  // An open offer is between two players who still hold its objects.
  claim every offer in @offers {
    if offer.status is :open {
      offer.swap.proposer != offer.swap.responder
        and @holders.get(offer.swap.given) == offer.swap.proposer
        and @holders.get(offer.swap.wanted) == offer.swap.responder
    }
  }
  // A game has no more than six rounds.
  claim @turn <= @seats * 6
  // An offer that has closed stays as it is, and so does a finished game.
  claim every method {
    every at, offer in old @offers { offer.status is :open or @offers.get(at) == offer }
  }
  claim every method {
    if (old self).phase() is :over { self == old self }
  }
  // Only accepting an offer moves an object.
  claim every method except [accept] { @holders == old @holders }

pub Market is store.Row

pub fn Market.new(seats: SeatCount) -> Market {
  var holders = List<Size>()
  for seat in 0..seats { holders.grow_by(hand_size, seat) }
  Market { seats, holders }
}

pub fn Market.phase(self) -> Phase {
  claim (result is :over)
    == (@turn == @seats * 6 and every offer in @offers { offer.status is not :open })

  if @turn < @seats * rounds { return :taking_turns }
  if @offers.any(offer => offer.is_open()) { :last_call } else { :over }
}

// The seat whose turn it is, or none after the last turn.
pub fn Market.mover(self) -> Size? {
  if @phase() is :taking_turns { @turn % @seats } else { none }
}

// ## Taking a turn
// Each move names the turn that it's meant for, so one that arrives late can't use up a later turn.

fn Market.check_turn(self, seat: Int, turn: Int) {
  if turn < @turn or @mover() is none { fail Refusal.turn_is_over }
  if turn != @turn or @mover() != seat { fail Refusal.not_your_turn }
}

pub fn Market.pass(edit self, seat: Int, turn: Int) {
  claim succeeds == (turn == old @turn and turn < @seats * 6 and seat == turn % @seats)
  claim if succeeds { @turn == turn + 1 }

  @check_turn(seat, turn)
  @turn += 1
}

pub fn Market.propose(edit self, swap: Swap, turn: Int) {
  claim if succeeds {
    turn == old @turn and swap.proposer == turn % @seats and @turn == turn + 1
  }

  @check_turn(swap.proposer, turn)
  if swap.responder == swap.proposer or max(swap.given, swap.wanted) >= @holders.size {
    fail Refusal.not_a_swap
  }

  if @holders[swap.given] != swap.proposer or @holders[swap.wanted] != swap.responder {
    fail Refusal.changed_hands
  }

  if @offers.any(
    offer => offer.is_open()
      and offer.swap.involves(swap.given)
      and offer.swap.involves(swap.wanted)
  ) {
    fail Refusal.already_offered
  }

  @offers.push(Offer { turn: @turn, swap, status: :open })
  @turn += 1
}

// Goes on without someone who is late. That skips their turn, or ends the last call.
pub fn Market.move_on(edit self, seat: Int, turn: Int, is_overdue: Bool) {
  if @phase() is :over { fail Refusal.game_is_over }
  if turn != @turn { fail Refusal.turn_is_over }
  if @mover() == seat { fail Refusal.own_turn }
  if not is_overdue { fail Refusal.too_soon }

  if @phase() is :taking_turns {
    @skipped_turns.push(@turn)
    @turn += 1
  } else {
    @offers = @offers.map(offer => if offer.is_open() {
      Offer { ..offer, status: :expired }
    } else {
      offer
    })
  }
}

// ## Answering an offer

// Returns the place in `offers` of the one that was made on `turn`.
pub fn Market.find(self, turn: Int) -> Size? { @offers.find_where(offer => offer.turn == turn) }

pub fn Market.find_open(self, turn: Int) -> Size {
  at = @find(turn) else fail Refusal.no_such_offer
  match @offers[at].status {
    :open => at
    :lapsed => fail Refusal.offer_lapsed
    :withdrawn => fail Refusal.offer_withdrawn
    :accepted(_) | :refused | :expired => fail Refusal.offer_closed
  }
}

pub fn Market.accept(
  edit self,
  seat: Int,
  turn: Int,
  for_proposer: Verdict,
  for_responder: Verdict,
) {
  // The responder can accept an open offer at any time, and nobody else can.
  spec found = (old self).find(turn)
  claim succeeds
    == (found is some(at)
      and (old @offers)[at].status is :open
      and (old @offers)[at].swap.responder == seat)
  claim if fails { self == old self }

  // The verdicts are recorded, the two objects change places, and no others move.
  claim if succeeds and found is some(at) {
    made = (old @offers)[at].swap
    @offers[at].swap == made
      and @offers[at].status is :accepted(outcome)
      and outcome.for_proposer == for_proposer
      and outcome.for_responder == for_responder
      and @holders[made.given] == made.responder
      and @holders[made.wanted] == made.proposer
      and every object, holder in old @holders {
        object == made.given or object == made.wanted or @holders[object] == holder
      }
  }

  // Any other open offer lapses if either of its objects has changed hands, and otherwise stays.
  claim every at, offer in old @offers {
    if offer.status is :open and offer.turn != turn {
      if @holders[offer.swap.given] == (old @holders)[offer.swap.given]
          and @holders[offer.swap.wanted] == (old @holders)[offer.swap.wanted] {
        @offers[at] == offer
      } else {
        @offers[at].status is :lapsed
      }
    }
  }

  chosen = @find_open(turn)
  swap = copy @offers[chosen].swap
  if swap.responder != seat { fail Refusal.not_your_answer }

  order = @offers.count(offer => offer.status is :accepted(_))
  @offers = @offers.map(offer => after_swap(offer, swap))
  @offers[chosen].status = :accepted(Outcome { order, for_proposer, for_responder })
  @holders.swap(swap.given, swap.wanted)
}

fn after_swap(offer: Offer, made: Swap) -> Offer {
  is_affected = offer.swap.involves(made.given) or offer.swap.involves(made.wanted)
  if offer.is_open() and is_affected { Offer { ..offer, status: :lapsed } } else { offer }
}

pub fn Market.refuse(edit self, seat: Int, turn: Int) {
  at = @find_open(turn)
  if @offers[at].swap.responder != seat { fail Refusal.not_your_answer }
  @offers[at].status = :refused
}

pub fn Market.withdraw(edit self, seat: Int, turn: Int) {
  at = @find_open(turn)
  if @offers[at].swap.proposer != seat { fail Refusal.not_your_offer }
  @offers[at].status = :withdrawn
}
