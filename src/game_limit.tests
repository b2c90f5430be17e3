import calls { Edit, Seen }
import random
import tasks
import test_tabs
import server/backend { fake_user }
import server/saved_state
import server/scenarios { TestClient, becomes_true, kill, stored_rows, wait }
import ../share/setup { Setup }
import ./account { joined }
import ./dealing { dealt_state }
import ./games
import ./hosting { NewGame, attic, hosted, lobby_of }
import ./main { play }
import ./market { pass_to_the_end }
import ./party { Party, board_of, dealt_to }
import ./rematch { Rematch }

pub const refusal = "You've started 30 games in the last 24 hours. Try again later."

pub fn start_games(host: TestClient, count: Size) -> List<Text> {
  List.filled_by(count, _ => host.send(Server.hosting.create(attic)))
}

test "a 31st game is refused for a day, even after calling one off and a restart"
    with scenarios, test_tabs {
  play(() => {
    (ann, bo) = (joined("ann"), joined("bo"))
    _ = start_games(ann, 1)
    wait(1h)
    ann.send(Server.hosting.call_off(start_games(ann, 29)[0]))
    expect ann.send(Server.hosting.create(attic)) fails e and e.message == refusal
    kill()
    scenarios.start([])

    (tab, saved) = (ann.open_tab("/new"), stored_rows("games") + stored_rows("starts"))
    tab.type("Name of the game", "Loft")
    tab.type("Odds and ends, one on each line", attic.objects)
    tab.click("Set out the table")
    expect tab.is_visible(refusal)
    expect tab.value("Name of the game") == "Loft"
    expect tab.value("Odds and ends, one on each line") == attic.objects
    expect stored_rows("games") + stored_rows("starts") == saved
    expect hosted(bo, [copy ann]).guests.size == 2

    wait(23h)
    tab.click("Set out the table")
    expect tab.is_visible("Invite your friends")
    expect ann.send(Server.hosting.create(attic)) fails e and e.message == refusal
  })
}

test "a host who is at the limit can still edit, deal and play" with scenarios {
  play(() => {
    (ann, bo) = (joined("ann"), joined("bo"))
    _ = start_games(ann, 29)
    id = hosted(ann, [copy bo]).id
    _ = ann.send(Server.hosting.update(id, Edit.of(attic, Setup { ..attic, title: "Loft" })))
    ann.send(Server.dealing.deal(Seen.of(lobby_of(ann, id))))
    clients = if board_of(ann, id).my_seat == 0 { [ann, bo] } else { [bo, ann] }
    Party { id, clients: [copy clients[0], copy clients[1]] }.pass_to_the_end()
    expect board_of(ann, id).phase is :over
  })
}

test "a player who is at the limit can't start a rematch, but can join one"
    with scenarios, test_tabs {
  play(() => {
    (ann, bo) = (joined("Ann"), joined("Bo"))
    _ = start_games(bo, 30)
    finished = dealt_to([copy ann, copy bo])
    finished.pass_to_the_end()
    tab = bo.open_tab("/games/{finished.id}")
    tab.click("Play again")
    expect tab.is_visible(refusal)
    expect finished.board().rematch is none

    id = ann.send(Server.rematch.play_again(finished.id))
    expect bo.send(Server.rematch.start_another(finished.id)) fails e and e.message == refusal
    if each(true, false) {
      expect becomes_true(2s, () => tab.is_visible("Join Ann's rematch"))
      tab.click("Join Ann's rematch")
    } else {
      expect bo.send(Server.rematch.play_again(finished.id)) == id
    }

    expect lobby_of(ann, id).guests.map(guest => guest.name) == ["Ann", "Bo"]
  })
}

test "of five requests at once for a 30th game, exactly one succeeds" with scenarios {
  play(() => {
    cy = joined("cy")
    _ = start_games(cy, 29)
    replies = tasks.map_index(5, _ => cy.post_call(Server.hosting.create(attic)))
    expect replies.count(reply => reply.status() == 200) == 1
    expect replies.count(reply => reply.contains(refusal)) == 4
    expect cy.send(Server.games.mine()).size == 30
  })
}

// ## To the millisecond, without a server

// Players "0" and "1" have finished a game from before there was a limit.
fn state_with_finished_game() -> State {
  var db = dealt_state(2, 4)
  _ = db.plays.update("game", finished => pass_to_the_end(edit finished.market))
  db
}

// Starts a game or a rematch, calls it off, and returns whether it was allowed.
fn try_to_start(edit db: State, user_id: Str, now: Moment, is_rematch: Bool = false) -> Bool {
  (user, before) = (fake_user(user_id), copy db)
  var tx = saved_state.fake_tx(user_id, now)
  id = (if is_rematch {
    Rematch { id: "game", code: "NEW" }.save(user, edit db, edit tx)
  } else {
    NewGame { chosen: attic, code: "NEW" }.save(user, edit db, edit tx)
  }) catch e {
    expect e is calls.CallError(refused) and refused.message == refusal
    return false
  }

  saved_state.run_rules(before, db, edit tx)
  expect tx.broken_rule is none
  hosting.call_off(user, edit db, id)
  true
}

test "a game stops counting exactly 24 hours after it was started" {
  var db = state_with_finished_game()
  noon = Moment.epoch() + 12h
  expect try_to_start(edit db, "0", noon)
  for _ in 0..29 { expect try_to_start(edit db, "0", noon + 1h) }
  expect not try_to_start(edit db, "0", noon + 24h - 1ms)
  expect try_to_start(edit db, "0", noon + 24h)
  expect not try_to_start(edit db, "0", noon + 24h)
}

test "the limit agrees with a list of every game that was ever started" (seed: u32) {
  var db = state_with_finished_game(), dice = random.new(seed), now = Moment.epoch()
  var history = List<(Text, Moment)>()
  for _ in 0..200 {
    // Now and then, wait until an earlier game is a day old, or a millisecond short of that.
    now += 1m * dice.below(3)
    if dice.chance(0.02) and history.first_where(it => now - it.1 < 24h) is some(oldest) {
      now = oldest.1 + 24h - 1ms * dice.below(2)
    }

    user_id: Text = if dice.chance(0.8) { "0" } else { "1" }
    is_allowed = history.count(it => it.0 == user_id and now - it.1 < 24h) < 30
    expect try_to_start(edit db, user_id, now, is_rematch: dice.chance(0.5)) == is_allowed
    if is_allowed { history.push((user_id, now)) }
  }
}
