// These tests break each rule in `State.rules` on purpose. The mutations never do, so nothing else
// would notice if a rule were weakened or removed. The same works for a rule that you add.

import ./market { offer_now, pass_to_the_end }

fn anns_game(code: Str, take players: List<Text> = ["ann", "bo"]) -> Game {
  Game {
    title: "Attic",
    host_id: "ann",
    code,
    pace: :live,
    objects: ["Spoon", "Kite", "Lamp", "Bicycle"],
    players,
  }
}

// Ann hosts three games with Bo. One is gathering, one has just been dealt, and one is over.
fn sample_state() -> State {
  var sample = State {}, finished = Market(2)
  for id in ["gathering", "dealt", "over"] { sample.games.put(id, anns_game(id)) }
  pass_to_the_end(edit finished)
  sample.plays.put("dealt", opening_play())
  sample.plays.put("over", Play { ..opening_play(), market: finished })
  sample
}

fn opening_play() -> Play { Play { market: Market(2), turn_began: Moment.epoch() } }

// Returns whether the rules let `user_id` make this edit, once `waited` has passed since the deal.
fn is_allowed(
  user_id: Str,
  role: Int = 0,
  waited: Duration = 0s,
  make_edit: fn(edit State),
) -> Bool {
  before = sample_state()
  var after = copy before, tx = saved_state.fake_tx(user_id, Moment.epoch() + waited, role)
  make_edit(edit after)
  saved_state.run_rules(before, after, edit tx)
  tx.broken_rule is none  // It's an Error, whose text() is the rule's message, or else its name.
}

test "only staff can set someone else's name" {
  expect is_allowed("ann", current => current.names.put("ann", "Ann"))
  expect not is_allowed("bo", current => current.names.put("ann", "Ann"))
  expect is_allowed("bo", Role.staff.rank(), current => current.names.put("ann", "Ann"))
}

test "only the host sets a game up" {
  user = each("ann", "bo")
  renamed = Game { ..anns_game("gathering"), title: "Loft" }
  expect is_allowed(user, db => db.games.put("new", anns_game("new", []))) == (user == "ann")
  expect is_allowed(user, db => db.games.put("gathering", renamed)) == (user == "ann")
  expect is_allowed(user, db => db.games.remove("gathering")) == (user == "ann")
  expect is_allowed(user, db => db.plays.put("gathering", opening_play())) == (user == "ann")
}

test "nobody is seated by someone else, or unseated except by the host" {
  user = each("ann", "bo", "cy")
  (with_cy, without_bo) =
    (anns_game("gathering", ["ann", "bo", "cy"]), anns_game("gathering", ["ann"]))
  expect is_allowed(user, db => db.games.put("gathering", with_cy)) == (user == "cy")
  expect is_allowed(user, db => db.games.put("gathering", without_bo)) == (user != "cy")
}

test "the players, objects and values never change after the deal" {
  expect not is_allowed("ann", db => db.games.put("dealt", anns_game("dealt", ["bo", "ann"])))
  expect not is_allowed("ann", db => db.values.put(("dealt", "ann"), Private("ann", [
    20, 20, 1, 1,
  ])))
  expect not is_allowed("ann", db => db.plays.remove("dealt"))
}

test "only players move, and nobody loses a turn before their time is up" {
  var passed = opening_play()
  passed.market.pass(0, 0)
  expect is_allowed("ann", db => db.plays.put("dealt", passed))
  expect not is_allowed("bo", waited: 119s, db => db.plays.put("dealt", passed))
  expect is_allowed("bo", waited: 120s, db => db.plays.put("dealt", passed))
  expect not is_allowed("cy", waited: 120s, db => db.plays.put("dealt", passed))
}

test "a finished game never changes" {
  var replayed = opening_play()
  replayed.market.move_on(1, 0, true)
  pass_to_the_end(edit replayed.market)
  expect not is_allowed("ann", db => db.plays.put("over", replayed))
}

test "a swap takes one player's offer and the other's consent" {
  var moved = opening_play()
  offer_now(edit moved.market, 0, 2)
  expect is_allowed("ann", db => db.plays.put("dealt", moved))
  expect not is_allowed("bo", waited: 1h, db => db.plays.put("dealt", moved))

  moved.market.accept(1, 0, :equal, :equal)
  expect not is_allowed("ann", db => db.plays.put("dealt", moved))
}

test "nobody changes someone else's hunches" {
  user = each("ann", "bo")
  expect is_allowed(user, db => db.hunches.put(("dealt", "bo", 0), Private("bo", Hunch.junk)))
    == (user == "bo")
}
