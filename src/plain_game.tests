// Plays whole games through the real mutations, beside a plain model that's written from NOTES.md.
// Most moves are wrong in some way, and each has to be refused exactly when the model refuses it.
import random { Rng }
import server/backend { fake_user }
import server/saved_state
import ../share/setup { Pace }
import ../share/terms { BarrowSwap, Offer, Outcome, Status, Swap, Value, Verdict, the_barrow }
import ./dealing { dealt_state, game_in, values_in }
import ./games
import ./state { State }
import ./trading

type Kind = propose | pass | accept | refuse | withdraw | move_on | barrow

// `swap.proposer` is who makes the move. Only a proposal or a swap with the barrow uses the rest.
data Move { kind: Kind, turn: Int, swap: Swap }

// ## The model

data Model {
  values: List<List<Value>>,
  patience: Duration,
  is_by_mail: Bool,
  holders: List<Size>,
  to_come: Size,
  left_out: Size,
  turn: Size = 0,
  turn_began: Moment = Moment.epoch(),
  offers: List<Offer> = [],
  barrow_swaps: List<BarrowSwap> = [],
  swaps_made: Size = 0,
  skipped_turns: List<Size> = [],
  just_mailed: List<Size> = [],
}

fn Model.mover(self) -> Size? {
  if @turn < 6 * @values.size { @turn % @values.size } else { none }
}

fn Model.is_over(self) -> Bool {
  @mover() is none and @offers.all(offer => offer.status != :open)
}

// Returns whether the move is allowed.
fn Model.apply(edit self, move: Move, now: Moment) -> Bool {
  @just_mailed = []
  is_stranger = move.swap.proposer >= @values.size
  if is_stranger { return false }
  if move.kind is :accept | :refuse | :withdraw { return @close_offer(move) }
  if move.turn != @turn or @is_over() { return false }

  is_own_turn = @mover() == move.swap.proposer
  if move.kind is :move_on {
    if is_own_turn or now - @turn_began < @patience { return false }
    if @mover() is none {
      @close_all(:expired, _ => true)
      return true
    }

    @skipped_turns.push(@turn)
  } else if not is_own_turn {
    return false
  } else if move.kind is :propose {
    if not @can_offer(move.swap) { return false }
    @offers.push(Offer { turn: @turn, swap: move.swap, status: :open })
  } else if move.kind is :barrow {
    if not @swap_with_barrow(move.swap.proposer, move.swap.given, move.swap.wanted) { return false }
  }

  @turn += 1
  if [3, 4, 5].any(round => @turn == (round - 1) * @values.size) {
    arriving = min(2, @to_come)
    @holders.grow_by(arriving, the_barrow)
    @to_come -= arriving
  }

  @turn_began = now
  if @is_by_mail { @just_mailed = @awaited() }
  true
}

// Whoever's turn it is, or at the last call, everyone who has an offer to answer.
fn Model.awaited(self) -> List<Size> {
  if @mover() is some(seat) { return [seat] }
  responders = @offers.filter(offer => offer.status == :open).map(offer => offer.swap.responder)
  List<Size>.filled_by(@values.size, seat => seat).filter(seat => responders.has(seat))
}

fn Model.can_offer(self, swap: Swap) -> Bool {
  Swap { proposer, given, responder, wanted } = swap
  mirrored = Swap { proposer: responder, given: wanted, responder: proposer, wanted: given }
  proposer != responder
    and responder != the_barrow
    and @holders.get(given) == proposer
    and @holders.get(wanted) == responder
    and not @offers.any(offer => offer.status == :open and [swap, mirrored].has(offer.swap))
}

fn Model.swap_with_barrow(edit self, seat: Size, given: Size, taken: Size) -> Bool {
  if @holders.get(given) != seat or @holders.get(taken) != the_barrow { return false }
  if @barrow_swaps.filter(made => made.seat == seat).size == 3 { return false }
  verdict = compare(@values[seat][taken], @values[seat][given])
  @barrow_swaps.push(BarrowSwap { turn: @turn, seat, given, taken, order: @swaps_made, verdict })
  @swaps_made += 1
  @holders[given] = the_barrow
  @holders[taken] = seat
  @close_all(:lapsed, other => other.given == given or other.wanted == given)
  true
}

fn Model.close_offer(edit self, move: Move) -> Bool {
  at = @offers.find_where(offer => offer.turn == move.turn and offer.status == :open)
    else return false
  Swap { proposer, given, responder, wanted } = copy @offers[at].swap
  if move.swap.proposer != (if move.kind is :withdraw { proposer } else { responder }) {
    return false
  }

  if move.kind is not :accept {
    @offers[at].status = if move.kind is :refuse { :refused } else { :withdrawn }
    return true
  }

  @offers[at].status = :accepted(Outcome {
    order: @swaps_made,
    for_proposer: compare(@values[proposer][wanted], @values[proposer][given]),
    for_responder: compare(@values[responder][given], @values[responder][wanted]),
  })

  @swaps_made += 1
  @holders[given] = responder
  @holders[wanted] = proposer
  @close_all(:lapsed, other => [given, wanted].any(it => it == other.given or it == other.wanted))
  true
}

fn Model.close_all(edit self, status: Status, is_affected: fn(Swap) -> Bool) {
  for edit offer in @offers {
    if offer.status == :open and is_affected(offer.swap) { offer.status = status }
  }
}

fn compare(got: Int, gave: Int) -> Verdict {
  if got == gave { :equal } else if got > gave { :better } else { :worse }
}

// ## The real game

// Returns whether the move was accepted. The server's rules have to pass it too.
fn send(edit db: State, move: Move, now: Moment) -> Bool {
  Move { kind, turn, swap: Swap { proposer, given, responder, wanted } } = move
  (user, before) = (fake_user(game_in(db).players.get(proposer) else "stranger"), copy db)
  var tx = saved_state.fake_tx(user.id, now)
  match kind {
    :propose => trading.propose(user, edit db, edit tx, "game", turn, given, responder, wanted)
    :pass => trading.pass(user, edit db, edit tx, "game", turn)
    :accept => trading.accept(user, edit db, edit tx, "game", turn)
    :refuse => trading.refuse(user, edit db, edit tx, "game", turn)
    :withdraw => trading.withdraw(user, edit db, edit tx, "game", turn)
    :move_on => trading.move_on(user, edit db, edit tx, "game", turn)
    :barrow => trading.swap_with_barrow(user, edit db, edit tx, "game", turn, given, wanted)
  } catch _ {
    return false
  }

  saved_state.run_rules(before, db, edit tx)
  expect tx.broken_rule is none
  true
}

// Empties the outbox, and returns the seat that each of its mails was for.
fn take_mail(edit db: State) -> List<Size> {
  notices = db.outbox.all().values()
  db.outbox.clear()
  notices.map(
    notice => game_in(db).players.find(notice.player_id) else panic("they aren't playing")
  )
}

fn expect_same_board(db: State, model: Model, viewer: Size) {
  :dealt(shown) =
    games.show(fake_user(game_in(db).players[viewer]), db, "game") else panic("it has been dealt")
  expect (shown.my_seat, shown.turn, shown.mover) == (viewer, model.turn, model.mover())
  expect shown.holders == model.holders
  expect shown.objects == game_in(db).objects[..model.holders.size].map(name => Text(name))
  expect shown.to_come == model.to_come
  expect shown.sitting_out.count == model.left_out
  unseen = game_in(db).objects.map(name => Text(name)).filter(name => not shown.objects.has(name))
  expect shown.sitting_out.names == if model.to_come == 0 { some(unseen) } else { none }
  expect shown.offers == model.offers
  expect shown.barrow_swaps == model.barrow_swaps
  expect shown.skipped_turns == model.skipped_turns
  expect (shown.phase is :over) == model.is_over()
  for seat, player in shown.players {
    is_hidden = seat == viewer and not model.is_over()
    expect if is_hidden {
      player.values is none
    } else {
      player.values == model.values[seat][..model.holders.size]
    }
  }
}

// ## Playing both

// Each part of the move is usually right, and otherwise anything up to one past its limit.
fn some_move(edit dice: Rng, model: Model) -> Move {
  (seats, kind) =
    (model.values.size, Kind.all[dice.weighted([6.0, 1.0, 2.0, 1.0, 1.0, 2.0, 12.0]) else 0])
  var turn: Int = model.turn, seat: Size = model.mover() else 0
  if kind is :accept | :refuse | :withdraw and dice.choice(model.offers) is some(offer) {
    turn = offer.turn
    seat = if kind is :withdraw { offer.swap.proposer } else { offer.swap.responder }
  }

  if dice.chance(0.4) { seat = dice.below(seats + 1) }
  if dice.chance(0.2) { turn += dice.between(-seats, seats) }
  objects = model.holders.size + model.to_come
  var given = dice.below(objects + 1)
  if dice.chance(0.7) { given = model.holders.find(seat) else given }
  var wanted = dice.below(objects + 1)
  if kind is :barrow and dice.chance(0.6) { wanted = model.holders.find(the_barrow) else wanted }
  var responder = dice.below(seats + 1)
  if dice.chance(0.8) { responder = model.holders.get(wanted) else responder }
  Move { kind, turn, swap: Swap { proposer: seat, given, responder, wanted } }
}

type Seats = Int where 2 <= it <= 8
type Extra = Int where 0 <= it <= 8

test "a whole game agrees with the plain model" (
  seats: Seats,
  extra: Extra,
  wants_barrow: Bool,
  pace: Pace,
  seed: u32,
) {
  var db = dealt_state(seats, 2 * seats + extra, pace, wants_barrow)
  var dice = random.new(seed)
  var now = Moment.epoch()
  var model = Model {
    values: values_in(db),
    patience: if pace is :live { 2m } else { 24h },
    is_by_mail: pace is :relaxed,
    holders: List.filled_by(2 * seats, object => object / 2),
    to_come: if wants_barrow { min(extra, 6) } else { 0 },
    left_out: if wants_barrow { max(extra - 6, 0) } else { extra },
  }

  expect take_mail(edit db).sorted() == if model.is_by_mail { model.awaited() } else { [] }

  var moves_after_the_end = 0
  while moves_after_the_end < 20 {
    // Now and then, wait until the time is just up, or a millisecond short of that.
    now += 1ms
    if dice.chance(0.2) {
      now = max(now, model.turn_began + model.patience - 1ms * dice.below(2))
    }

    move = some_move(edit dice, model)
    (was_accepted, is_allowed) = (send(edit db, move, now), model.apply(move, now))
    expect was_accepted == is_allowed
    expect take_mail(edit db).sorted() == model.just_mailed
    expect_same_board(db, model, dice.below(seats))
    if model.is_over() { moves_after_the_end += 1 }
  }
}
