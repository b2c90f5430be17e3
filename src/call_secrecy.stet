// The proofs that no move, or other call about a game, gives away a value, a hunch or which
// objects are to come. Nothing calls them. Each makes one call in two worlds whose secrets differ,
// and claims that it gets the same reply or refusal, and saves the same things. secrecy.stet has
// the query that does show secrets.
import calls { Edit }
import server/backend { Tx, User }
import ../share/setup { Setup }
import ../share/terms { Hunch, Verdict }
import ./dealing { Deal }
import ./hosting { NewGame, Removal }
import ./hunches
import ./rematch { Rematch }
import ./seating
import ./secrecy { Answer, answer }
import ./state { Game, NoticeKey, State }
import ./trading

pub type Secret = values | hunches | objects(id: Text)

// The first world is `db`. The second is the same, but has `other`'s table for that secret, or its
// objects for one game that's being played.
pub data Worlds { db: State, tx: Tx, secret: Secret, other: State }
  where is_still_secret(db, secret)

// A finished game has nothing to come, and its rematch gets its objects.
fn is_still_secret(db: State, secret: Secret) -> Bool {
  :objects(id) = secret else return true
  db.plays.get(id) is some(play) and play.market.phase() is not :over
}

fn with_secrets_of(other: State, secret: Secret, db: State) -> State {
  var mixed = copy db
  match secret {
    :values => mixed.values = copy other.values
    :hunches => mixed.hunches = copy other.hunches
    :objects(id) => if db.games.get(id) is some(game) and other.games.get(id) is some(others) {
      mixed.games.put(id, Game { ..game, objects: others.objects })
    }
  }

  mixed
}

// All that a call leaves behind. Its mail is in `db.outbox`, and its Tx has any job that it
// started.
data Run<T, E> { reply: Answer<T, E>, db: State, tx: Tx }

inline fn run<T, E>(
  take db: State,
  take tx: Tx,
  call: fn(edit State, edit Tx) -> T fails E,
) -> Run<T, E> {
  reply = answer(() => call(edit db, edit tx))
  Run { reply, db, tx }
}

inline fn Worlds.run_both<T, E>(
  self,
  call: fn(edit State, edit Tx) -> T fails E,
) -> (Run<T, E>, Run<T, E>) {
  (run(copy @db, copy @tx, call), run(with_secrets_of(@other, @secret, @db), copy @tx, call))
}

// ## Telling nothing

// Every proof below claims this. `rows_may_differ` is the one exception that a proof can make, and
// it never covers the reply, the mail or a hunch.
spec fn Worlds.tell_nothing<T, E>(
  self,
  first: Run<T, E>,
  second: Run<T, E>,
  rows_may_differ: Bool,
) -> Bool {
  reply_alike(first, second)
    and @write_hunches_alike(first.db, second.db)
    and mail_alike(first.db, second.db)
    and (differ_only_in(@secret, first.db, second.db) or rows_may_differ)
}

spec fn reply_alike<T, E>(first: Run<T, E>, second: Run<T, E>) -> Bool {
  identical(first.reply, second.reply) and identical(first.tx, second.tx)
}

spec fn mail_alike(first: State, second: State) -> Bool {
  every key: NoticeKey { first.outbox.row(key) == second.outbox.row(key) }
}

// For objects this leaves out the one game's row, which `State.rules` lets no call change, and the
// outbox, which `mail_alike` compares.
spec fn differ_only_in(secret: Secret, first: State, second: State) -> Bool {
  :objects(id) = secret else return identical(with_secrets_of(second, secret, first), second)
  State { names, games, plays, values, hunches: noted, starts, outbox: _ } = first
  identical(names, second.names)
    and identical(plays, second.plays)
    and identical(values, second.values)
    and identical(noted, second.hunches)
    and identical(starts, second.starts)
    and every key: Text { key == id or games.row(key) == second.games.row(key) }
}

// The secret's own table starts out different, so `differ_only_in` can't see what a call puts
// there. Yet a player is shown their own hunches, so a call that set one by a rival's would give
// that away.
spec fn Worlds.write_hunches_alike(self, first: State, second: State) -> Bool {
  second_before = with_secrets_of(@other, @secret, @db)
  every key: (Text, Text, Int) {
    (one, another) = (first.hunches.row(key), second.hunches.row(key))
    one == another or (one == @db.hunches.row(key) and another == second_before.hunches.row(key))
  }
}

// Most calls need no exception.
inline fn Worlds.agree_on<T, E>(
  self,
  call: fn(edit State, edit Tx) -> T fails E,
) -> ProofOnly<Bool> {
  (first, second) = @run_both(call)

  // These steps split the goal. Without them, the proof about a rematch isn't always found.
  prove reply_alike(first, second)
  prove differ_only_in(@secret, first.db, second.db)
  proof_only(@tell_nothing(first, second, rows_may_differ: false))
}

// ## Moves

// What's saved may differ only if the two verdicts on the offer do.
pub fn accepting_tells_only_the_verdicts(
  worlds: Worlds,
  user: User,
  id: Text,
  turn: Int,
) -> ProofOnly<Bool> fails nothing {
  claim result

  (first, second) = worlds.run_both((db, tx) => trading.accept(user, edit db, edit tx, id, turn))
  spec verdicts_differ = verdicts(first.db, id, turn) != verdicts(second.db, id, turn)
  proof_only(worlds.tell_nothing(first, second, rows_may_differ: verdicts_differ))
}

spec fn verdicts(db: State, id: Str, turn: Int) -> (Verdict, Verdict)? {
  market = (try db.plays.row(id)).market
  :accepted(outcome) = market.offers[try market.find(turn)].status else return none
  (outcome.for_proposer, outcome.for_responder)
}

// What's saved may differ only if the swap was made, and its verdict differs.
pub fn barrow_swap_tells_only_the_verdict(
  worlds: Worlds,
  user: User,
  id: Text,
  turn: Int,
  given: Size,
  taken: Size,
) -> ProofOnly<Bool> fails nothing {
  claim result

  (first, second) = worlds.run_both(
    (db, tx) => trading.swap_with_barrow(user, edit db, edit tx, id, turn, given, taken)
  )
  spec verdict_differs = first.reply is :replied(_)
    and last_barrow_verdict(first.db, id) != last_barrow_verdict(second.db, id)
  proof_only(worlds.tell_nothing(first, second, rows_may_differ: verdict_differs))
}

spec fn last_barrow_verdict(db: State, id: Str) -> Verdict? {
  (try db.plays.row(id)).market.barrow_swaps.last()?.verdict
}

pub type TradingCall =
  | propose(given: Size, responder: Size, wanted: Size)
  | pass
  | refuse
  | withdraw
  | is_overdue
  | move_on

pub fn trading_ignores_secrets(
  worlds: Worlds,
  user: User,
  id: Text,
  turn: Int,
  call: TradingCall,
) -> ProofOnly<Bool> fails nothing {
  claim result

  match call {
    :propose(given, responder, wanted) => worlds.agree_on(
      (db, tx) => trading.propose(user, edit db, edit tx, id, turn, given, responder, wanted)
    )
    :pass => worlds.agree_on((db, tx) => trading.pass(user, edit db, edit tx, id, turn))
    :refuse => worlds.agree_on((db, tx) => trading.refuse(user, edit db, edit tx, id, turn))
    :withdraw => worlds.agree_on((db, tx) => trading.withdraw(user, edit db, edit tx, id, turn))
    :is_overdue => worlds.agree_on((db, tx) => trading.is_overdue(user, db, tx.now, id))
    :move_on => worlds.agree_on((db, tx) => trading.move_on(user, edit db, edit tx, id, turn))
  }
}

pub fn noting_ignores_secrets(
  worlds: Worlds,
  user: User,
  id: Text,
  object: Size,
  hunch: Hunch,
) -> ProofOnly<Bool> fails nothing {
  claim result

  worlds.agree_on((db, _) => hunches.note(user, edit db, id, object, hunch))
}

// ## Before and after a game

pub fn creating_ignores_secrets(worlds: Worlds, user: User, change: NewGame) -> ProofOnly<Bool>
    fails nothing {
  claim result

  worlds.agree_on((db, tx) => change.save(user, edit db, edit tx))
}

pub type HostingCall = current_setup | update(Edit<Setup>) | call_off | remove_player(Removal)

pub fn hosting_ignores_secrets(
  worlds: Worlds,
  user: User,
  id: Text,
  call: HostingCall,
) -> ProofOnly<Bool> fails nothing {
  claim result

  match call {
    :current_setup => worlds.agree_on((db, _) => hosting.current_setup(user, db, id))
    :update(change) => worlds.agree_on((db, _) => hosting.update(user, edit db, id, change))
    :call_off => worlds.agree_on((db, _) => hosting.call_off(user, edit db, id))
    :remove_player(change) => worlds.agree_on((db, tx) => change.save(user, edit db, edit tx))
  }
}

pub type SeatingCall = invitation(code: Text) | sit_down(code: Text) | leave(id: Text)

pub fn seating_ignores_secrets(worlds: Worlds, user: User, call: SeatingCall) -> ProofOnly<Bool>
    fails nothing {
  claim result

  match call {
    :invitation(code) => worlds.agree_on((db, _) => seating.invitation(user, db, code))
    :sit_down(code) => worlds.agree_on((db, _) => seating.sit_down(user, edit db, code))
    :leave(id) => worlds.agree_on((db, _) => seating.leave(user, edit db, id))
  }
}

pub fn rematch_ignores_secrets(worlds: Worlds, user: User, change: Rematch) -> ProofOnly<Bool>
    fails nothing {
  claim result

  worlds.agree_on((db, tx) => change.save(user, edit db, edit tx))
}

// The deal has the new values and the order of the objects in its hands, so here those differ
// between the two runs as well. The values that it saves aren't compared, and its other rows may
// differ only if the objects were drawn in another order.
pub fn dealing_ignores_secrets(
  worlds: Worlds,
  user: User,
  one: Deal,
  other: Deal,
) -> ProofOnly<Bool> fails nothing {
  proved require identical(one.seen, other.seen)
  proved require one.drawn.seat_order == other.drawn.seat_order
  claim result

  first = run(copy worlds.db, copy worlds.tx, (db, tx) => one.save(user, edit db, edit tx))
  second = run(
    with_secrets_of(worlds.other, worlds.secret, worlds.db),
    copy worlds.tx,
    (db, tx) => other.save(user, edit db, edit tx),
  )
  values_aside = Run { ..first, db: with_secrets_of(second.db, :values, first.db) }
  spec orders_differ = one.drawn.object_order != other.drawn.object_order
  proof_only(worlds.tell_nothing(values_aside, second, rows_may_differ: orders_differ))
}
