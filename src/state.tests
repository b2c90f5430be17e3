// These tests break each rule in `State.rules` on purpose. The mutations never do, so nothing else
// would notice if a rule were weakened or removed. The same works for a rule that you add.

import ./market { Refusal, offer_now, pass_to_the_end }

// Its players and objects are named "0", "1" and so on, and "0" hosts it. It sets only the fields
// that the first release saved, so it also stands for a game from before the barrow.
pub fn numbered_game(players: Size, objects: Size) -> Game {
  Game {
    title: "Attic",
    host_id: "0",
    code: "CODE",
    pace: :live,
    objects: List.filled_by(objects, number => ObjectName("{number}")),
    players: List.filled_by(players, number => "{number}"),
  }
}

fn anns_game(code: Str, take players: List<Text> = ["ann", "bo"]) -> Game {
  Game { ..numbered_game(2, 4), host_id: "ann", code, players }
}

// Ann hosts three games with Bo. One is gathering, one has just been dealt, and one is over.
fn sample_state() -> State {
  var sample = State {}, finished = Market(2)
  for id in ["gathering", "dealt", "over"] { sample.games.put(id, anns_game(id)) }
  pass_to_the_end(edit finished)
  sample.plays.put("dealt", opening_play())
  sample.plays.put("over", Play { ..opening_play(), market: finished })
  sample
}

fn opening_play() -> Play { Play { market: Market(2), turn_began: Moment.epoch() } }

// Has `user_id` make an edit, `waited` after the epoch. Returns the name of the first rule that it
// breaks, or "allowed".
fn ruling(
  user_id: Str,
  before: State,
  waited: Duration = 0s,
  role: Int = 0,
  make_edit: fn(edit State),
) -> Text {
  var after = copy before, tx = saved_state.fake_tx(user_id, Moment.epoch() + waited, role)
  make_edit(edit after)
  saved_state.run_rules(before, after, edit tx)
  tx.broken_rule.map(rule => Text(rule.text())) else "allowed"
}

// Returns whether the rules let `user_id` make this edit to the sample.
fn is_allowed(user_id: Str, role: Int = 0, make_edit: fn(edit State)) -> Bool {
  ruling(user_id, sample_state(), role: role, make_edit) == "allowed"
}

// The sample, with this market in the game that has been dealt.
fn sample_with(market: Market, pace: Pace = :live) -> State {
  var sample = sample_state()
  sample.games.put("dealt", Game { ..anns_game("dealt"), pace })
  sample.plays.put("dealt", Play { ..opening_play(), market })
  sample
}

// Has `user_id` change that game's market, `waited` after its turn began.
fn move_ruling(
  user_id: Str,
  was: Market,
  now: Market,
  waited: Duration = 0s,
  restarts_clock: Bool? = none,
) -> Text {
  var moved = Play { ..opening_play(), market: now }
  if restarts_clock else (now.turn != was.turn) { moved.turn_began += waited }
  ruling(user_id, sample_with(was), waited, db => db.plays.put("dealt", moved))
}

fn market_after(start: Market, move: fn(edit Market) fails Refusal) -> Market {
  var moved = copy start
  move(edit moved)
  moved
}

// Ann has offered Bo object 0 for the one that's wanted.
fn with_offer(wanted: Size = 2) -> Market {
  market_after(Market(2), (edit it) => offer_now(edit it, 0, wanted))
}

fn starts(ids: [Text], at: Moment = Moment.epoch()) -> List<Start> {
  ids.map(game_id => Start { game_id, at })
}

// Gives Ann the game "new", and sets the games that count toward her limit.
fn add_game(edit db: State, counted: List<Start>) {
  db.games.put("new", anns_game("new", ["ann"]))
  db.starts.put("ann", counted)
}

test "only staff can set someone else's name" {
  expect is_allowed("ann", current => current.names.put("ann", "Ann"))
  expect not is_allowed("bo", current => current.names.put("ann", "Ann"))
  expect is_allowed("bo", Role.staff.rank(), current => current.names.put("ann", "Ann"))
}

test "only the host sets a game up" {
  user = each("ann", "bo")
  renamed = Game { ..anns_game("gathering"), title: "Loft" }
  expect is_allowed(user, db => add_game(edit db, starts(["new"]))) == (user == "ann")
  expect is_allowed(user, db => db.games.put("gathering", renamed)) == (user == "ann")
  expect is_allowed(user, db => db.games.remove("gathering")) == (user == "ann")
  expect is_allowed(user, db => db.plays.put("gathering", opening_play())) == (user == "ann")
}

test "each new game is counted, and its host has no more than 30 that count" {
  expect not is_allowed("ann", db => db.games.put("new", anns_game("new", ["ann"])))
  expect not is_allowed("ann", db => add_game(edit db, starts(["other"])))
  expect not is_allowed("ann", db => add_game(edit db, starts(["new"], Moment.epoch() - 1ms)))

  count = each(29, 30)
  counted = starts(List.filled_by(count, number => "{number}")) + starts(["new"])
  expect is_allowed("ann", db => add_game(edit db, counted)) == (count == 29)
}

test "a game counts for a full 24 hours" {
  (waited, forgets_all) = (each(24h - 1ms, 24h), each(true, false))
  var before = sample_state()
  before.starts.put("ann", starts(["gathering", "dealt"]))
  forgetting = ruling("ann", before, waited, db => {
    if forgets_all { db.starts.remove("ann") } else { db.starts.put("ann", starts(["dealt"])) }
  })

  expect (forgetting == "allowed") == (waited == 24h)
}

test "nobody is seated by someone else, or unseated except by the host" {
  user = each("ann", "bo", "cy")
  (with_cy, without_bo) =
    (anns_game("gathering", ["ann", "bo", "cy"]), anns_game("gathering", ["ann"]))
  expect is_allowed(user, db => db.games.put("gathering", with_cy)) == (user == "cy")
  expect is_allowed(user, db => db.games.put("gathering", without_bo)) == (user != "cy")
}

test "the host has a seat, and nobody has two" {
  expect not is_allowed("ann", db => db.games.put("gathering", anns_game("gathering", ["bo"])))
  twice = anns_game("gathering", ["ann", "bo", "bo"])
  expect not is_allowed("bo", db => db.games.put("gathering", twice))
}

test "the players, objects and values never change after the deal" {
  expect not is_allowed("ann", db => db.games.put("dealt", anns_game("dealt", ["bo", "ann"])))
  expect not is_allowed("ann", db => db.values.put(("dealt", "ann"), Private("ann", [
    20, 20, 1, 1,
  ])))
  expect not is_allowed("ann", db => db.plays.remove("dealt"))
}

test "only players move, and nobody loses a turn before their time is up" {
  (was, now) = (Market(2), market_after(Market(2), (edit it) => it.pass(0, 0)))
  expect move_ruling("ann", was, now) == "allowed"
  expect move_ruling("bo", was, now, 119s).starts_with("only players move")
  expect move_ruling("bo", was, now, 120s) == "allowed"
  expect move_ruling("cy", was, now, 120s).starts_with("only players move")
}

test "the clock starts with each turn, and not when an offer is answered" {
  was = with_offer()
  passed = market_after(was, (edit it) => it.pass(1, 1))
  refused = market_after(was, (edit it) => it.refuse(1, 0))
  expect move_ruling("bo", was, passed, 1m, restarts_clock: true) == "allowed"
  expect move_ruling("bo", was, passed, 1m, restarts_clock: false).starts_with("the clock")
  expect move_ruling("bo", was, refused, 1m, restarts_clock: false) == "allowed"
  expect move_ruling("bo", was, refused, 1m, restarts_clock: true).starts_with("the clock")
}

// Has Ann change the market of a game with Bo, and mail the player in `seat` about it.
fn may_mail(was: Market, now: Market, seat: Size, pace: Pace = :relaxed) -> Bool {
  began = Moment.epoch() + 24h
  mailing = ruling("ann", sample_with(was, pace), 24h, db => {
    if now != was {
      db.plays.put("dealt", Play { market: now, turn_began: began })
    }

    db.outbox.put(("dealt", now.turn, seat), Notice {
      player_id: ["ann", "bo"][seat],
      game_id: "dealt",
      title: "Attic",
      is_last_call: now.phase() is :last_call,
      began,
    })
  })

  mailing == "allowed"
}

test "a player is only mailed as a slow game begins to wait for them" {
  expect may_mail(Market(2), with_offer(), 1)
  expect not may_mail(Market(2), with_offer(), 0)
  expect not may_mail(Market(2), with_offer(), 1, :live)
  expect not may_mail(with_offer(), with_offer(), 1)

  last_turn = market_after(with_offer(), (edit it) => {
    for turn in 1..11 { it.pass(turn % 2, turn) }
  })

  last_call = market_after(last_turn, (edit it) => it.move_on(0, 11, true))
  expect may_mail(last_turn, last_call, 1) and not may_mail(last_turn, last_call, 0)
}

test "an offer keeps its terms" {
  expect move_ruling(each("ann", "bo"), with_offer(2), with_offer(3)).starts_with("an offer keeps")
}

test "only the responder answers an offer, only the proposer withdraws it, and nobody reopens it" {
  was = with_offer()
  (entitled, other, now) = each(
    ("bo", "ann", market_after(was, (edit it) => it.accept(1, 0, :equal, :equal))),
    ("bo", "ann", market_after(was, (edit it) => it.refuse(1, 0))),
    ("ann", "bo", market_after(was, (edit it) => it.withdraw(0, 0))),
  )
  expect move_ruling(entitled, was, now) == "allowed"
  expect move_ruling(other, was, now, 1h).starts_with("an offer keeps")
  expect move_ruling(entitled, now, was).starts_with("an offer keeps")
}

test "the last call gets its full time" {
  was = market_after(with_offer(), (edit it) => pass_to_the_end(edit it))
  (user, now) = (each("ann", "bo"), market_after(was, (edit it) => it.move_on(0, 12, true)))
  expect move_ruling(user, was, now, 119_999ms).starts_with("an offer keeps")
  expect move_ruling(user, was, now, 120s) == "allowed"
}

test "a finished game never changes" {
  finished = market_after(Market(2), (edit it) => pass_to_the_end(edit it))
  replayed = market_after(Market(2), (edit it) => {
    it.move_on(1, 0, true)
    pass_to_the_end(edit it)
  })

  expect move_ruling("ann", finished, replayed) == "a finished game never changes"
}

test "a swap takes one player's offer and the other's consent" {
  expect move_ruling("ann", Market(2), with_offer()) == "allowed"
  expect move_ruling("bo", Market(2), with_offer(), 1h).starts_with("a swap takes")

  forced = market_after(with_offer(), (edit it) => it.accept(1, 0, :equal, :equal))
  expect move_ruling("ann", Market(2), forced).starts_with("a swap takes")
}

// It's Ann's turn in round 3, and the barrow has objects 4 and 5.
fn with_barrow() -> Market {
  market_after(Market(2, spares: 2), (edit it) => {
    for turn in 0..4 { it.pass(turn % 2, turn) }
  })
}

fn after_barrow_swap(start: Market, given: Size, taken: Size) -> Market {
  market_after(
    start,
    (edit it) => it.swap_with_barrow(it.holders[given], it.turn, given, taken, :equal),
  )
}

test "only a player themselves swaps with the barrow, even once their time is up" {
  (was, now) = (with_barrow(), after_barrow_swap(with_barrow(), 0, 4))
  expect move_ruling("ann", was, now) == "allowed"
  expect move_ruling("bo", was, now, 1h).starts_with("the barrow")
}

test "a swap with the barrow is never struck from the count" {
  there = market_after(after_barrow_swap(with_barrow(), 0, 4), (edit it) => it.pass(1, 5))
  back = after_barrow_swap(there, 4, 0)
  forgotten = market_after(with_barrow(), (edit it) => {
    for turn in 4..8 { it.pass(turn % 2, turn) }
  })

  expect move_ruling("bo", back, forgotten).starts_with("the barrow")
}

test "nothing is added to the barrow or taken off it without a swap" {
  expect move_ruling("ann", Market(2, spares: 2), Market(2, spares: each(1, 3))) != "allowed"
}

test "nobody changes someone else's hunches" {
  user = each("ann", "bo")
  expect is_allowed(user, db => db.hunches.put(("dealt", "bo", 0), Private("bo", Hunch.junk)))
    == (user == "bo")
}

test "hunches only change while a game is being played" {
  id = each("gathering", "dealt", "over")
  expect is_allowed("bo", db => db.hunches.put((id, "bo", 0), Private("bo", Hunch.junk)))
    == (id == "dealt")
}
