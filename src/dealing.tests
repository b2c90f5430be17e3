import calls { Edit }
import server/backend { fake_user }
import server/private_rows
import server/saved_state
import server/scenarios
import ../share/setup { Pace, Setup }
import ./account { joined }
import ./hosting { attic, hosted }
import ./main { play }
import ./seating
import ./state { Game, numbered_game }

// Runs the real deal without a server, which is quick enough to do many times. The game's id is
// "game", and its players and objects are named "0", "1" and so on.
pub fn dealt_state(
  players: Size,
  objects: Size,
  pace: Pace = :live,
  wants_barrow: Bool = true,
) -> State {
  game = Game { ..numbered_game(players, objects), pace, wants_barrow }
  var db = State {}, tx = saved_state.fake_tx("0", Moment.epoch())
  db.games.put("game", game)
  host = fake_user("0")
  deal(host, Seen.of(lobby_for(db, host, "game", game))).value.save(host, edit db, edit tx)
  db
}

pub fn game_in(db: State) -> Game { db.games.get("game") else panic("it has no game") }

// Everyone's values, by seat.
pub fn values_in(db: State) -> List<List<Value>> {
  game_in(db).players.map(player_id => {
    stored = db.values.get(("game", player_id)) else panic("they have no values")
    copy stored.read(private_rows.read_as(player_id)) else panic("those aren't theirs")
  })
}

test "a deal needs two players, and two objects for each" with scenarios {
  play(() => {
    ann = joined("ann")
    expect ann.send(Server.dealing.deal(Seen.of(hosted(ann)))) fails e
      and e.message == "It takes two to trade. Wait for a friend to join."
    crowded = hosted(ann, ["bo", "cy", "di"].map(name => joined(name)))
    expect ann.send(Server.dealing.deal(Seen.of(crowded))) fails e
      and e.message == "4 players need 8 objects. Edit the game to add 2 more."
  })
}

test "only the host deals, and only to the table that they saw" with scenarios {
  play(() => {
    (ann, bo) = (joined("ann"), joined("bo"))
    game = hosted(ann, [copy bo])
    expect bo.send(Server.dealing.deal(Seen.of(game))) fails e and e.kind is :forbidden
    _ = joined("cy").send(Server.seating.sit_down(game.code))
    expect ann.send(Server.dealing.deal(Seen.of(game))) fails e and e.code == "changed_elsewhere"
  })
}

test "after the deal, nobody joins, leaves, edits or deals again" with scenarios {
  play(() => {
    (ann, bo, cy) = (joined("ann"), joined("bo"), joined("cy"))
    game = hosted(ann, [copy bo])
    ann.send(Server.dealing.deal(Seen.of(game)))
    replies = [
      cy.post_call(Server.seating.sit_down(game.code)),
      bo.post_call(Server.seating.leave(game.id)),
      ann.post_call(Server.hosting.remove_player(game.id, game.guests[1].id)),
      ann.post_call(Server.hosting.update(game.id, Edit.of(attic, attic))),
      ann.post_call(Server.hosting.call_off(game.id)),
      ann.post_call(Server.dealing.deal(Seen.of(game))),
    ]
    for reply in replies { expect reply.contains("This game has already started.") }
  })
}

// Each count should be about 200. The limits are five standard deviations from that.
test "the deal picks the objects, hands them out and seats the players, all at random" {
  games = List.filled_by(1600, _ => game_in(dealt_state(3, 8)))

  // The last two places are those of the barrow's objects.
  for place in 0..8 {
    for object in 0..8 {
      expect 134 <= games.count(game => game.objects[place] == "{object}") <= 266
    }
  }

  for order in ["012", "021", "102", "120", "201", "210"] {
    expect 135 <= games[..1200].count(game => game.players.join("") == order) <= 265
  }
}

// Two values that are drawn apart fall in about 360 of their 400 ways in this many deals, or of 380
// if they're for one object. If one followed from the other, there would be 20.
test "no value that's dealt says what any other is" {
  deals = List.filled_by(1000, _ => values_in(dealt_state(3, 12)).flat_map(values => copy values))
  for one in 0..36 {
    for other in 0..one {
      expect Set.of(deals.map(values => (values[one], values[other]))).size >= 320
    }
  }
}

test "every size of table is dealt, with just enough objects or with the most" {
  players = each(2..=8)
  (objects, wants_barrow, spares) = each((players * 2, true, 0), (40, false, 0), (40, true, 6))
  values = values_in(dealt_state(players, objects, wants_barrow: wants_barrow))
  expect values.size == players and values.all(own => own.size == players * 2 + spares)
}

// A row that was saved before there were barrows is read with the defaults that this one has.
test "a game from before the barrow has the box unticked, and only gets one if its host ticks it" {
  var db = State {}, tx = saved_state.fake_tx("0", Moment.epoch())
  db.games.put("game", numbered_game(players: 2, objects: 16))
  (host, is_ticked) = (fake_user("0"), each(true, false))
  shown = hosting.current_setup(host, db, "game")
  expect not shown.wants_barrow
  if is_ticked {
    _ = hosting.update(host, edit db, "game", Edit.of(shown, Setup { ..shown, wants_barrow: true }))
  }

  deal(host, Seen.of(lobby_for(db, host, "game", game_in(db)))).value.save(host, edit db, edit tx)
  expect db.plays.get("game")?.market.holders.size == if is_ticked { 10 } else { 4 }
}
