import tasks
import server/scenarios { kill, start, wait }
import ../share/setup { Pace, Setup }
import ./account { joined }
import ./hosting { attic }
import ./main { play }
import ./party { party_of_three }

test "a verdict compares each trader's own two values" with scenarios {
  play(() => {
    party = party_of_three()
    values = [0, 1, 2].map(seat => party.values(seat))
    for turn in 0..18 {
      (shown, proposer, responder) = (party.board(), turn % 3, (turn + 1) % 3)
      (given, wanted) = (shown.hand(proposer)[turn % 2], shown.hand(responder)[turn / 2 % 2])
      party.swap(given, wanted)

      :accepted(outcome) = party.board().offers[turn].status else panic("it wasn't accepted")
      expect outcome.order == turn
      expect outcome.for_proposer.name
        == in_a_word(values[proposer][wanted] - values[proposer][given])
      expect outcome.for_responder.name
        == in_a_word(values[responder][given] - values[responder][wanted])
    }
  })
}

pub fn in_a_word(gain: Int) -> Str {
  if gain > 0 { "better" } else if gain < 0 { "worse" } else { "equal" }
}

test "a player's own values stay hidden through the last call, and come at the end" with scenarios {
  play(() => {
    party = party_of_three()
    turn = party.offer(0, 2)
    party.pass_to_the_end()
    expect party.board(0).phase is :last_call and party.board(0).score(0) is none
    party.clients[0].send(Server.trading.withdraw(party.id, turn))
    expect party.board(0).score(0) == party.values(0)[0] + party.values(0)[1]
  })
}

test "if two offers for one object are accepted at once, one lapses" with scenarios {
  play(() => {
    party = party_of_three()
    _ = (party.offer(0, 2), party.offer(2, 4))
    simulate(only: [], () => {
      replies = tasks.map_index(
        2,
        turn => party.clients[turn + 1].post_call(Server.trading.accept(party.id, turn)),
      )
      expect replies.count(reply => reply.contains("That offer has lapsed")) == 1
      expect party.board().holders
        == if replies[1].contains("lapsed") { [1, 0, 0, 1, 2, 2] } else { [0, 0, 2, 1, 1, 2] }
    })
  })
}

test "the server refuses every move that the page wouldn't offer" with scenarios {
  play(() => {
    party = party_of_three()
    (id, turn) = (party.id, party.offer(0, 2))
    [first, second, third] = party.clients else panic("there are three")
    before = party.board()

    expect first.send(Server.trading.accept(id, turn)) fails e
      and e.message == "That offer wasn't made to you."
    expect third.send(Server.trading.refuse(id, turn)) fails e
      and e.message == "That offer wasn't made to you."
    expect second.send(Server.trading.withdraw(id, turn)) fails e
      and e.message.starts_with("Only whoever made")
    expect third.send(Server.trading.pass(id, 1)) fails e and e.message == "It isn't your turn."
    expect first.send(Server.trading.pass(id, 0)) fails e
      and e.message == "That turn is already over."
    expect second.send(Server.trading.propose(id, 1, 0, 2, 4)) fails e and e.kind is :invalid
    expect second.send(Server.trading.propose(id, 1, 2, 99, 99)) fails e and e.kind is :invalid
    expect joined("mal").send(Server.trading.accept(id, turn)) fails e and e.kind is :not_found
    expect party.board() == before
  })
}

test "a swap is made once, even if the server crashes or its disk fails" with scenarios {
  set_time_limit(2m)
  play(() => {
    party = party_of_three()
    accepting = Server.trading.accept(party.id, party.offer(0, 2))
    same_call = party.clients[1].with_header("idempotency-key", "the-swap")
    _ = simulate(() => same_call.post_call(accepting))
    same_call.send(accepting)
    expect party.board().holders == [1, 0, 0, 1, 2, 2]
  })
}

test "a game is just as it was after a restart" with scenarios {
  play(() => {
    party = party_of_three()
    party.swap(0, 2)
    _ = party.offer(3, 4)
    before = [0, 1, 2].map(seat => party.board(seat))
    kill()
    start([])
    expect [0, 1, 2].map(seat => party.board(seat)) == before
  })
}

test "a turn can be skipped only once its time is up, and two presses skip just one"
    with scenarios {
  play(() => {
    (pace, patience) = each((Pace.live, 2m), (Pace.relaxed, 24h))
    party = party_of_three(Setup { ..attic, pace })
    skipping = Server.trading.move_on(party.id, 0)
    wait(patience - 5s)
    expect party.clients[1].send(skipping) fails e and e.message == "Their time isn't up yet."
    wait(5s)
    expect party.clients[0].send(skipping) fails e and e.message.starts_with("It's your own turn")
    party.clients[1].send(skipping)
    expect party.clients[2].send(skipping) fails e and e.message == "That turn is already over."
    expect party.clients[2].send(Server.trading.move_on(party.id, 1)) fails e
      and e.message == "Their time isn't up yet."
  })
}

test "an offer that nobody answers can't keep a game from ending" with scenarios {
  play(() => {
    party = party_of_three()
    turn = party.offer(0, 2)
    party.pass_to_the_end()
    ending = Server.trading.move_on(party.id, 18)
    expect party.clients[2].send(ending) fails e and e.message == "Their time isn't up yet."
    wait(2m)
    party.clients[2].send(ending)
    expect party.board().phase is :over and party.board().offers[0].status is :expired
    expect party.clients[1].send(Server.trading.accept(party.id, turn)) fails e
      and e.message == "That offer is no longer open."
  })
}
