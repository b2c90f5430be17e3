// A game in play as one player may see it, and what can be worked out from that.
import ./setup { hand_size }
import ./terms {
  BarrowSwap, Hunch, Offer, Phase, Value, arrivals_by, first_arrival_round, rounds, the_barrow,
}

// `values` has one for each object, and is none while they're hidden from the viewer.
pub data Player { name: Text, values: List<Value>? }

// `host` is their seat in the game that has finished, and `code` is the new game's invitation.
pub data OpenRematch { host: Size, code: Text }

// The objects that the deal left out. Every player saw the whole collection in the lobby, so their
// names would give away which objects are to come. `names` is none until the last has arrived.
pub data SittingOut { count: Size = 0, names: List<Text>? = none }

// Of an object that has yet to arrive, it has nothing but a place in the count `to_come`.
pub data Board {
  id: Text,
  title: Text,
  objects: List<Text>,
  players: List<Player>,
  my_seat: Size,
  holders: List<Size>,
  to_come: Size = 0,
  sitting_out: SittingOut = SittingOut {},
  phase: Phase,
  turn: Size,
  mover: Size?,
  offers: List<Offer>,
  barrow_swaps: List<BarrowSwap> = [],
  skipped_turns: List<Size>,
  hunches: List<Hunch>,  // the viewer's, for each object
  rematch: OpenRematch? = none,
}

pub fn Board.seats(self) -> List<Size> { List.filled_by(@players.size, seat => seat) }

// Names a player at the start of a sentence.
pub fn Board.who(self, seat: Size) -> Text {
  if seat == @my_seat { "You" } else { @players[seat].name }
}

// Names a player in the middle of one.
pub fn Board.whom(self, seat: Size) -> Text {
  if seat == @my_seat { "you" } else { @players[seat].name }
}

// Rounds are counted from 1.
pub fn Board.round(self) -> Int { min(@turn / @players.size + 1, rounds) }

pub fn Board.progress(self) -> Text {
  if @phase is :last_call { "Last call" } else { "Round {@round()} of {rounds}" }
}

pub fn Board.has_barrow(self) -> Bool { @to_come > 0 or @holders.has(the_barrow) }

// The objects that reached the barrow as this round began.
pub fn Board.arrivals_in(self, round: Int) -> List<Size> {
  dealt = @players.size * hand_size
  List<Size>
    .filled_by(@objects.size, object => object)
    .filter(object => arrivals_by(round - 1) <= object - dealt < arrivals_by(round))
}

// The round in which the next objects reach the barrow, if any are to come.
pub fn Board.next_arrival_round(self) -> Int { max(@round() + 1, first_arrival_round) }

pub fn Board.is_my_turn(self) -> Bool { @mover == @my_seat }

pub fn Board.open_offers(self) -> List<Offer> { @offers.filter(offer => offer.is_open()) }

pub fn Board.is_waiting_for_me(self) -> Bool {
  @is_my_turn() or @open_offers().any(offer => offer.swap.responder == @my_seat)
}

// How many moves the other players have made. A board doesn't say who skipped a turn, so every skip
// counts. An offer only lapses through another move, which is counted already.
pub fn Board.rivals_moves(self) -> Size {
  turns = List<Size>
    .filled_by(@turn, turn => turn)
    .count(turn => turn % @players.size != @my_seat or @skipped_turns.has(turn))
  turns + @offers.count(offer => match offer.status {
    :accepted(_) | :refused => offer.swap.responder != @my_seat
    :withdrawn => offer.swap.proposer != @my_seat
    :open | :lapsed | :expired => false
  })
}

pub fn Board.hand(self, seat: Size) -> List<Size> {
  claim result == @held_by(seat)

  var held = List<Size>()
  for object, holder in @holders {
    if holder == seat { held.push(object) }
  }

  held
}

pub spec fn Board.held_by(self, seat: Int) -> List<Int> {
  range_list(0, @holders.size).filter(object => @holders.get(object) == seat)
}

pub fn dealt_hand(seat: Size) -> List<Size> {
  List.filled_by(hand_size, at => seat * hand_size + at)
}

// ## Values
// Each of these is none if that player's values are hidden.

pub fn Board.value(self, seat: Size, object: Size) -> Int? {
  if @players[seat].values is some(values) { values[object] } else { none }
}

pub fn Board.worth(self, seat: Size, objects: [Size]) -> Int? {
  if @players[seat].values is some(values) {
    objects.sum(object => Int(values[object]))
  } else {
    none
  }
}

pub fn Board.score(self, seat: Size) -> Int? {
  claim if result is some(points) { points == @true_score(seat) }

  @worth(seat, @hand(seat))
}

// What a player holds, added up by their own values.
pub spec fn Board.true_score(self, seat: Int) -> Int {
  values = @players.get(seat)?.values else []
  @held_by(seat).sum(object => values.get(object) else 0)
}

pub fn Board.gain(self, seat: Size, given: Size, received: Size) -> Int? {
  (try @value(seat, received)) - (try @value(seat, given))
}
