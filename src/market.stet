// The rules of play. A Market has all that the players know in common, and none of their values.
import server/store
import ../share/setup { hand_size, max_players, max_spares, min_players }
import ../share/terms {
  BarrowSwap, Offer, Outcome, Phase, Status, Swap, Verdict, arrivals_by, barrow_swaps_left, rounds,
  the_barrow,
}

pub type SeatCount = Int where min_players <= it <= max_players

pub table Refusal | message: Str {
  not_your_turn   | "It isn't your turn."
  turn_is_over    | "That turn is already over."
  own_turn        | "It's your own turn. Make an offer, or pass."
  too_soon        | "Their time isn't up yet."
  game_is_over    | "The game is over."
  not_a_swap      | "Offer one of your own objects for one of a rival's."
  changed_hands   | "One of those objects has just changed hands."
  already_offered | "That swap is already on offer."
  not_on_barrow   | "Swap one of your own objects for one that's on the barrow."
  no_swaps_left   | "You've used your three swaps with the barrow."
  no_such_offer   | "There's no such offer."
  not_your_answer | "That offer wasn't made to you."
  not_your_offer  | "Only whoever made an offer can withdraw it."
  offer_lapsed    | "That offer has lapsed, because one of its objects changed hands."
  offer_withdrawn | "That offer has been withdrawn."
  offer_closed    | "That offer is no longer open."
}

// `holders` has the seat that holds each object, or `the_barrow`. It ends with any objects that are
// yet to arrive, so only the first `in_play()` may be shown or named.
pub type Market {
  pub readonly seats: SeatCount,
  pub readonly holders: List<Size>,
  pub readonly turn: Size = 0,
  pub readonly offers: List<Offer> = [],
  pub readonly skipped_turns: List<Size> = [],
  pub readonly barrow_swaps: List<BarrowSwap> = [],
}
  // Everyone holds exactly two objects, and the barrow has the rest, which are no more than six.
  claim @seats * 2 <= @holders.size <= @seats * 2 + 6
  claim every seat in 0..@seats { @holders.count(holder => holder == seat) == 2 }
  claim every holder in @holders { holder < @seats or holder == the_barrow }
  // Nobody holds an object that's yet to arrive.
  claim every object, holder in @holders {
    object < @seats * 2 + due_by(@turn, @seats) or holder == the_barrow
  }
  // An open offer is between two players who still hold its objects.
  claim every offer in @offers {
    if offer.status is :open {
      offer.swap.proposer != offer.swap.responder
        and offer.swap.proposer < @seats
        and offer.swap.responder < @seats
        and @holders.get(offer.swap.given) == offer.swap.proposer
        and @holders.get(offer.swap.wanted) == offer.swap.responder
    }
  }
  // Nobody swaps with the barrow more than three times.
  claim every seat in 0..@seats { @barrow_swaps.count(made => made.seat == seat) <= 3 }
  // A game has no more than six rounds.
  claim @turn <= @seats * 6
  // An offer that has closed stays as it is, and so does a finished game.
  claim every method {
    every at, offer in old @offers { offer.status is :open or @offers.get(at) == offer }
  }
  claim every method {
    if (old self).phase() is :over { self == old self }
  }
  // An offer keeps the terms that were proposed.
  claim every method {
    every at, offer in old @offers {
      @offers.get(at) is some(kept) and kept.swap == offer.swap and kept.turn == offer.turn
    }
  }
  // Only accepting an offer or swapping with the barrow moves an object, and only proposing adds an
  // offer.
  claim every method except [accept, swap_with_barrow] { @holders == old @holders }
  claim every method except [propose] { @offers.size == old @offers.size }
  // Nothing goes on or off the barrow but by a swap that's counted.
  claim every method except [swap_with_barrow] {
    @barrow_swaps == old @barrow_swaps
      and @holders.size == old @holders.size
      and every object, holder in old @holders {
        (holder == the_barrow) == (@holders[object] == the_barrow)
      }
  }
  // Answering or withdrawing an offer doesn't use a turn, or give one back.
  claim every method except [pass, propose, swap_with_barrow, move_on] { @turn == old @turn }

pub Market is store.Row

// Two objects are due as each of rounds 3, 4 and 5 begins.
pub spec fn due_by(turn: Int, seats: Int) -> Int {
  if turn < seats * 2 { 0 } else if turn < seats * 3 { 2 } else if turn < seats * 4 { 4 } else { 6 }
}

pub fn Market.new(seats: SeatCount, spares: Size = 0) -> Market {
  require spares <= max_spares
  claim result.seats == seats and result.turn == 0 and result.offers.is_empty()
  claim result.barrow_swaps.is_empty()
  claim result.holders.size == seats * 2 + spares
  claim every object, holder in result.holders {
    holder == if object < seats * 2 { object / 2 } else { the_barrow }
  }

  var holders = List<Size>()
  for seat in 0..seats { holders.grow_by(hand_size, seat) }
  holders.grow_by(spares, the_barrow)
  Market { seats, holders }
}

// How many objects have been dealt or have arrived. That follows from the turn alone, so it makes
// no difference how the last one ended.
pub fn Market.in_play(self) -> Size {
  claim result == min(@holders.size, @seats * 2 + due_by(@turn, @seats))

  min(@holders.size, @seats * hand_size + arrivals_by(@turn / @seats + 1))
}

// Whether a player holds it, which is false of a number that names no object.
fn Market.is_held(self, object: Size) -> Bool {
  @holders.get(object) is some(holder) and holder != the_barrow
}

pub fn Market.phase(self) -> Phase {
  claim (result is :taking_turns) == (@turn < @seats * 6)
  claim (result is :over)
    == (@turn == @seats * 6 and every offer in @offers { offer.status is not :open })

  if @turn < @seats * rounds { return :taking_turns }
  if @offers.any(offer => offer.is_open()) { :last_call } else { :over }
}

// The seat whose turn it is, or none after the last turn.
pub fn Market.mover(self) -> Size? {
  if @phase() is :taking_turns { @turn % @seats } else { none }
}

// ## Taking a turn
// Each move names the turn that it's meant for, so one that arrives late can't use up a later turn.

fn Market.check_turn(self, seat: Int, turn: Int) {
  if turn < @turn or @mover() is none { fail Refusal.turn_is_over }
  if turn != @turn or @mover() != seat { fail Refusal.not_your_turn }
}

pub fn Market.pass(edit self, seat: Int, turn: Int) {
  claim succeeds == (turn == old @turn and turn < @seats * 6 and seat == turn % @seats)
  claim if fails { self == old self } else { self == Market { ..old self, turn: turn + 1 } }

  @check_turn(seat, turn)
  @turn += 1
}

pub fn Market.propose(edit self, swap: Swap, turn: Int) {
  // On their turn, a player can offer either object for any of a rival's, unless that swap is
  // already on offer, in either direction.
  claim succeeds
    == (turn == old @turn
      and turn < @seats * 6
      and swap.proposer == turn % @seats
      and swap.responder != swap.proposer
      and swap.responder < @seats
      and @holders.get(swap.given) == swap.proposer
      and @holders.get(swap.wanted) == swap.responder
      and every offer in old @offers {
        pair = (offer.swap.given, offer.swap.wanted)
        offer.status is not :open
          or (pair != (swap.given, swap.wanted) and pair != (swap.wanted, swap.given))
      })

  // The offer has just the terms that were asked for, and it uses up the turn.
  claim if fails {
    self == old self
  } else {
    @offers == old @offers + [Offer { turn, swap, status: :open }] and @turn == turn + 1
  }

  @check_turn(swap.proposer, turn)
  if swap.responder == swap.proposer or not @is_held(swap.given) or not @is_held(swap.wanted) {
    fail Refusal.not_a_swap
  }

  if @holders[swap.given] != swap.proposer or @holders[swap.wanted] != swap.responder {
    fail Refusal.changed_hands
  }

  if @offers.any(
    offer => offer.is_open()
      and offer.swap.involves(swap.given)
      and offer.swap.involves(swap.wanted)
  ) {
    fail Refusal.already_offered
  }

  @offers.push(Offer { turn: @turn, swap, status: :open })
  @turn += 1
}

// On their turn, a player who has done so fewer than three times can swap either object for any
// that has arrived on the barrow.
pub spec fn Market.allows_barrow_swap(self, seat: Int, turn: Int, given: Int, taken: Int) -> Bool {
  turn == @turn
    and turn < @seats * 6
    and seat == turn % @seats
    and @barrow_swaps.count(made => made.seat == seat) < 3
    and @holders.get(given) == seat
    and @holders.get(taken) == the_barrow
    and taken < @seats * 2 + due_by(turn, @seats)
}

pub fn Market.check_barrow_swap(self, seat: Size, turn: Int, given: Size, taken: Size) {
  claim succeeds == @allows_barrow_swap(seat, turn, given, taken)

  @check_turn(seat, turn)
  if barrow_swaps_left(@barrow_swaps, seat) <= 0 { fail Refusal.no_swaps_left }
  if not @is_held(given) or taken >= @in_play() or @is_held(taken) { fail Refusal.not_on_barrow }
  if @holders[given] != seat { fail Refusal.changed_hands }
}

pub fn Market.swap_with_barrow(
  edit self,
  seat: Size,
  turn: Int,
  given: Size,
  taken: Size,
  verdict: Verdict,
) {
  claim succeeds == (old self).allows_barrow_swap(seat, turn, given, taken)
  claim if fails { self == old self }

  // It's recorded and uses up the turn. The two objects change places, and no others move.
  claim if succeeds {
    order = (old self).swap_count()
    @barrow_swaps
        == old @barrow_swaps + [BarrowSwap { turn: old @turn, seat, given, taken, order, verdict }]
      and @turn == turn + 1
      and @holders == (old @holders).with_item_at(given, the_barrow).with_item_at(taken, seat)
  }

  // Each open offer for or of the object that was given lapses, and the others stay as they were.
  claim if succeeds {
    every at, offer in old @offers {
      if offer.status is :open and (offer.swap.given == given or offer.swap.wanted == given) {
        @offers[at].status is :lapsed
      } else {
        @offers[at] == offer
      }
    }
  }

  @check_barrow_swap(seat, turn, given, taken)
  swap = BarrowSwap { turn: @turn, seat, given, taken, order: @swap_count(), verdict }
  @offers = @offers.map(offer => after_swap(offer, swap.terms()))
  @holders.swap(given, taken)
  @barrow_swaps.push(swap)
  @turn += 1
}

fn Market.swap_count(self) -> Size {
  @offers.count(offer => offer.status is :accepted(_)) + @barrow_swaps.size
}

// Goes on without someone who is late. That skips their turn, or ends the last call.
pub fn Market.move_on(edit self, seat: Int, turn: Int, is_overdue: Bool) {
  // Once the time is up, anyone can do this, apart from the player whose turn it is.
  spec is_last_call = (old self).phase() is :last_call
  claim succeeds
    == (is_overdue
      and turn == old @turn
      and (is_last_call or (turn < @seats * 6 and seat != turn % @seats)))

  // Skipping a turn leaves every offer as it was.
  claim if fails {
    self == old self
  } else if is_last_call {
    @phase() is :over
  } else {
    @turn == turn + 1 and @offers == old @offers
  }

  if @phase() is :over { fail Refusal.game_is_over }
  if turn != @turn { fail Refusal.turn_is_over }
  if @mover() == seat { fail Refusal.own_turn }
  if not is_overdue { fail Refusal.too_soon }

  if @phase() is :taking_turns {
    @skipped_turns.push(@turn)
    @turn += 1
  } else {
    @offers = @offers.map(offer => if offer.is_open() {
      Offer { ..offer, status: :expired }
    } else {
      offer
    })
  }
}

// ## Answering an offer

// Returns the place in `offers` of the one that was made on `turn`.
pub fn Market.find(self, turn: Int) -> Size? {
  // The claims below find their offer with this too, so only this one would notice a slip here.
  claim if result is some(at) {
    @offers.get(at)?.turn == turn
  } else {
    every offer in @offers { offer.turn != turn }
  }

  @offers.find_where(offer => offer.turn == turn)
}

fn Market.find_open(self, turn: Int) -> Size {
  at = @find(turn) else fail Refusal.no_such_offer
  match @offers[at].status {
    :open => at
    :lapsed => fail Refusal.offer_lapsed
    :withdrawn => fail Refusal.offer_withdrawn
    :accepted(_) | :refused | :expired => fail Refusal.offer_closed
  }
}

pub fn Market.find_to_answer(self, seat: Int, turn: Int) -> Size {
  at = @find_open(turn)
  if @offers[at].swap.responder != seat { fail Refusal.not_your_answer }
  at
}

pub fn Market.accept(
  edit self,
  seat: Int,
  turn: Int,
  for_proposer: Verdict,
  for_responder: Verdict,
) {
  // The responder can accept an open offer at any time, and nobody else can.
  spec found = (old self).find(turn)
  claim succeeds
    == (found is some(at)
      and (old @offers)[at].status is :open
      and (old @offers)[at].swap.responder == seat)
  claim if fails { self == old self }

  // The verdicts are recorded, the two objects change places, and no others move.
  claim if succeeds and found is some(at) {
    made = (old @offers)[at].swap
    @offers[at].swap == made
      and @offers[at].status is :accepted(outcome)
      and outcome.for_proposer == for_proposer
      and outcome.for_responder == for_responder
      and @holders[made.given] == made.responder
      and @holders[made.wanted] == made.proposer
      and every object, holder in old @holders {
        object == made.given or object == made.wanted or @holders[object] == holder
      }
  }

  // Any other open offer lapses if either of its objects has changed hands, and otherwise stays.
  claim every at, offer in old @offers {
    if offer.status is :open and offer.turn != turn {
      if @holders[offer.swap.given] == (old @holders)[offer.swap.given]
          and @holders[offer.swap.wanted] == (old @holders)[offer.swap.wanted] {
        @offers[at] == offer
      } else {
        @offers[at].status is :lapsed
      }
    }
  }

  chosen = @find_to_answer(seat, turn)
  swap = copy @offers[chosen].swap
  order = @swap_count()
  @offers = @offers.map(offer => after_swap(offer, swap))
  @offers[chosen].status = :accepted(Outcome { order, for_proposer, for_responder })
  @holders.swap(swap.given, swap.wanted)
}

fn after_swap(offer: Offer, made: Swap) -> Offer {
  is_affected = offer.swap.involves(made.given) or offer.swap.involves(made.wanted)
  if offer.is_open() and is_affected { Offer { ..offer, status: :lapsed } } else { offer }
}

pub fn Market.refuse(edit self, seat: Int, turn: Int) {
  // The responder can refuse an open offer at any time, and nobody else can.
  claim succeeds == ((old self).open_swap(turn) is some(swap) and swap.responder == seat)
  claim if fails { self == old self } else { @has_only_closed(old self, turn, :refused) }

  at = @find_to_answer(seat, turn)
  @offers[at].status = :refused
}

pub fn Market.withdraw(edit self, seat: Int, turn: Int) {
  // The proposer can withdraw an open offer at any time, and nobody else can.
  claim succeeds == ((old self).open_swap(turn) is some(swap) and swap.proposer == seat)
  claim if fails { self == old self } else { @has_only_closed(old self, turn, :withdrawn) }

  at = @find_open(turn)
  if @offers[at].swap.proposer != seat { fail Refusal.not_your_offer }
  @offers[at].status = :withdrawn
}

// The terms of the offer that was made on `turn`, if that's still open.
pub spec fn Market.open_swap(self, turn: Int) -> Swap? {
  at = @find(turn) else return none
  if @offers[at].status is :open { @offers[at].swap } else { none }
}

// Whether the one change since `was` is that the offer that was made on `turn` has this status.
pub spec fn Market.has_only_closed(self, was: Market, turn: Int, status: Status) -> Bool {
  at = was.find(turn) else return false
  @offers == was.offers.with_item_at(at, Offer { ..was.offers[at], status })
    and @turn == was.turn
    and @holders == was.holders
    and @skipped_turns == was.skipped_turns
    and @barrow_swaps == was.barrow_swaps
}
