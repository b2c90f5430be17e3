// Spare objects reaching the barrow, and being kept secret until they do.
import test_tabs { css }
import server/scenarios { wait }
import ../share/setup { Setup }
import ../share/terms { the_barrow }
import ./account { joined }
import ./games
import ./hosting { with_objects }
import ./hunches
import ./main { play }
import ./party { dealt_to, party_of_three }
import ./trading

with scenarios

test "two objects arrive in each of rounds 3, 4 and 5, while they last" {
  play(() => {
    (count, wants_barrow, by_round) = each(
      (16, true, [0, 0, 2, 4, 6, 6]),
      (9, true, [0, 0, 2, 3, 3, 3]),
      (6, true, [0, 0, 0, 0, 0, 0]),
      (16, false, [0, 0, 0, 0, 0, 0]),
    )
    party = party_of_three(Setup { ..with_objects(count), wants_barrow })
    for turn in 0..=18 {
      party.pass_until(turn)
      (shown, arrived) = (party.board(turn % 3), by_round[min(turn / 3, 5)])
      expect shown.hand(the_barrow).size == arrived and shown.to_come == by_round[5] - arrived
      expect shown.objects.size == 6 + arrived and shown.hunches.size == 6 + arrived
      expect party.values(turn % 3).size == 6 + arrived
    }
  })
}

test "objects arrive after a skip or an offer too, and nobody is sent their names before that" {
  play(() => {
    party = party_of_three(with_objects(16))
    party.pass_until(5)
    for client in party.clients {
      for reply in [
        client.post_call(Server.games.show(party.id)),
        client.post_call(Server.games.mine()),
      ] {
        for name in with_objects(16).objects.lines() {
          expect party.board().objects.has(name) or not reply.contains(name)
        }
      }
    }

    expect party.board().objects.size == 6
    if each(true, false) {
      wait(2m)
      party.clients[0].send(Server.trading.move_on(party.id, 5))
    } else {
      _ = party.offer(4, 0)
    }

    expect party.board().hand(the_barrow) == [6, 7]
  })
}

test "an object that's yet to arrive is refused like one that doesn't exist" {
  play(() => {
    party = party_of_three(with_objects(16))
    party.pass_until(6)
    (id, first, before) = (party.id, copy party.clients[0], party.board())

    // These are due next, due last, sitting out and not there at all.
    for object in [8, 11, 12, 99] {
      expect first.send(Server.hunches.note(id, object, :junk)) fails e
        and e.message == "That object isn't in this game."
      for (given, responder, wanted) in [(0, 1, object), (0, the_barrow, object), (object, 1, 2)] {
        expect first.send(Server.trading.propose(id, 6, given, responder, wanted)) fails e
          and e.message == "Offer one of your own objects for one of a rival's."
      }
    }

    expect party.board() == before
  })
}

test "an object on the barrow can have a hunch, but an offer can't name it" {
  play(() => {
    party = party_of_three(with_objects(16))
    party.pass_until(6)
    party.clients[0].send(Server.hunches.note(party.id, 7, :junk))
    for (given, responder, wanted) in [(0, the_barrow, 7), (0, 1, 7), (7, 1, 2)] {
      expect party.clients[0].send(
        Server.trading.propose(party.id, 6, given, responder, wanted)
      ) fails e and e.message == "Offer one of your own objects for one of a rival's."
    }

    expect party.board().hunches[7] == :junk and party.board().turn == 6
  })
}

test "eight players have 22 objects from round 5, and value none of them alike" with test_tabs {
  set_time_limit(2m)
  play(() => {
    party = dealt_to(List.filled_by(8, number => joined("player{number}")), with_objects(40))
    party.pass_until(31)
    expect party.board().objects.size == 20
    party.pass_until(32)
    expect Set.of(party.board().objects).size == 22
    expect party.tab(0).count(css(".value-list .named")) == 22
    values = List.filled_by(8, seat => party.values(seat))
    for object in 0..22 { expect Set.of(values.map(row => row[object])).size == 8 }
  })
}
