// The moves of the game. The seat always comes from who is signed in, and never from the page.
import calls
import server/backend { Now, Tx, User }
import ../share/terms { Offer, Swap, the_barrow }
import ./access
import ./market { Market, Refusal }
import ./state { Play, State }
import ./turn_mail

// The swap names its responder, so an offer can't go to someone who has only just got the object.
export mutation propose(
  user: User,
  edit db: State,
  edit tx: Tx,
  id: Text,
  turn: Int,
  given: Size,
  responder: Size,
  wanted: Size,
) {
  make_move(edit db, user, tx.now, id, (edit market, seat) => {
    market.propose(Swap { proposer: seat, given, responder, wanted }, turn)
  })
}

export mutation pass(user: User, edit db: State, edit tx: Tx, id: Text, turn: Int) {
  make_move(edit db, user, tx.now, id, (edit market, seat) => market.pass(seat, turn))
}

export mutation swap_with_barrow(
  user: User,
  edit db: State,
  edit tx: Tx,
  id: Text,
  turn: Int,
  given: Size,
  taken: Size,
) {
  // The swap is made and recorded as it was asked for, and its verdict follows from the player's
  // own values.
  claim if succeeds {
    (old db).plays.row(id) is some(Play { market: was, .. })
      and db.plays.row(id) is some(Play { market: now, .. })
      and now.barrow_swaps.get(was.barrow_swaps.size) is some(made)
      and now.barrow_swaps == was.barrow_swaps + [made]
      and (old db).games.row(id)?.players.find(user.id) == made.seat
      and (made.turn, made.given, made.taken) == (turn, given, taken)
      and was.allows_barrow_swap(made.seat, turn, given, taken)
      and now.turn == turn + 1
      and now.holders == was.holders.with_item_at(given, the_barrow).with_item_at(taken, made.seat)
      and access.is_true_verdict(old db, id, user.id, given, taken, made.verdict)
  }

  // No other game is touched.
  claim db.plays.differs_only_at((old db).plays, id)

  // No value is looked at until the swap is sure to be made, so that no refusal can depend on one.
  claim before access.verdict {
    (old db).games.row(id) is some(seated)
      and (old db).plays.row(id) is some(was)
      and seated.players.find(user.id) is some(place)
      and was.market.allows_barrow_swap(place, turn, given, taken)
  }

  access.DealtGame { play, seat: own_seat, .. } = access.dealt_game(db, user, id)
  or_refuse_call(() => play.market.check_barrow_swap(own_seat, turn, given, taken))
  verdict = access.verdict(db, id, user.id, given, taken)
  make_move(edit db, user, tx.now, id, (edit market, seat) => {
    market.swap_with_barrow(seat, turn, given, taken, verdict)
  })
}

export mutation accept(user: User, edit db: State, edit tx: Tx, id: Text, turn: Int) {
  // The verdict that's saved for each trader follows from their own values for the two objects.
  claim if succeeds {
    db.games.row(id) is some(seated)
      and (old db).plays.row(id) is some(was)
      and was.market.find(turn) is some(place)
      and db.plays.row(id) is some(saved)
      and saved.market.offers[place] is Offer { swap, status: :accepted(outcome), .. }
      and access.is_true_verdict(
        old db,
        id,
        seated.players[swap.proposer],
        swap.given,
        swap.wanted,
        outcome.for_proposer,
      )
      and access.is_true_verdict(
        old db,
        id,
        user.id,
        swap.wanted,
        swap.given,
        outcome.for_responder,
      )
  }

  // No other game is touched.
  claim db.plays.differs_only_at((old db).plays, id)

  // No value is looked at until the swap is sure to be made, so that no refusal can depend on one.
  claim before access.verdict {
    (old db).games.row(id) is some(seated)
      and (old db).plays.row(id) is some(was)
      and was.market.open_swap(turn) is some(swap)
      and seated.players.get(swap.responder) == user.id
  }

  access.DealtGame { game, play, seat: own_seat } = access.dealt_game(db, user, id)
  at = or_refuse_call(() => play.market.find_to_answer(own_seat, turn))
  Swap { proposer, given, responder, wanted } = play.market.offers[at].swap
  for_proposer = access.verdict(db, id, game.players[proposer], given, wanted)
  for_responder = access.verdict(db, id, game.players[responder], wanted, given)
  make_move(edit db, user, tx.now, id, (edit market, seat) => {
    market.accept(seat, turn, for_proposer, for_responder)
  })
}

export mutation refuse(user: User, edit db: State, edit tx: Tx, id: Text, turn: Int) {
  make_move(edit db, user, tx.now, id, (edit market, seat) => market.refuse(seat, turn))
}

export mutation withdraw(user: User, edit db: State, edit tx: Tx, id: Text, turn: Int) {
  make_move(edit db, user, tx.now, id, (edit market, seat) => market.withdraw(seat, turn))
}

// The server's clock decides this, since a player's may be wrong.
export query is_overdue(user: User, db: State, now: Now, id: Text) -> Bool {
  access.DealtGame { game, play, .. } = access.dealt_game(db, user, id)
  play.is_overdue(game.pace, now)
}

export mutation move_on(user: User, edit db: State, edit tx: Tx, id: Text, turn: Int) {
  is_late = is_overdue(user, db, tx.now, id)
  make_move(edit db, user, tx.now, id, (edit market, seat) => market.move_on(seat, turn, is_late))
}

fn make_move(
  edit db: State,
  user: User,
  now: Moment,
  id: Str,
  move: fn(edit Market, Size) fails Refusal,
) {
  dealt = access.dealt_game(db, user, id)
  var play = copy dealt.play
  or_refuse_call(() => move(edit play.market, dealt.seat))
  if play.market.turn != dealt.play.market.turn {
    play.turn_began = now
    turn_mail.post(edit db.outbox, id, dealt.game, play)
  }

  db.plays.put(id, play)
}

// If the market refuses this step, the call fails with the market's reason.
fn or_refuse_call<T>(step: fn() -> T fails Refusal) -> T {
  step() catch refusal { fail calls.invalid(refusal.message) }
}
