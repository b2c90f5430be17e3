// Two players act at the same moment, and only one of them can have their way.
import calls { Seen }
import tasks
import server/scenarios { Call, wait }
import ./account { joined }
import ./dealing
import ./hosting { hosted, lobby_of }
import ./main { play }
import ./party { board_of, party_of_three }
import ./seating
import ./trading

with scenarios

// Sends both at once, starting with each in turn, and returns whether `one` was the one to succeed.
fn wins_race(one: Call, other: Call) -> Bool {
  (racers, head_start) = ([copy one, copy other], each(0, 1))
  statuses = tasks.map_index(2, at => racers[(at + head_start) % 2].send().status())
  expect statuses.count(status => status == 200) == 1
  expect statuses.count(status => status is 400 | 403) == 1
  statuses[head_start] == 200
}

test "an offer that's accepted as it's withdrawn ends up as just one of those" {
  play(() => {
    party = party_of_three()
    turn = party.offer(0, 2)
    is_accepted = wins_race(
      party.clients[1].new_call(Server.trading.accept(party.id, turn)),
      party.clients[0].new_call(Server.trading.withdraw(party.id, turn)),
    )
    expect party.board().hand(0) == if is_accepted { [1, 2] } else { [0, 1] }
    expect (party.board().offers[0].status is :withdrawn) != is_accepted
  })
}

test "an offer that's accepted as the last call is ended counts only if it came first" {
  play(() => {
    party = party_of_three()
    turn = party.offer(0, 2)
    party.pass_to_the_end()
    wait(2m)
    is_accepted = wins_race(
      party.clients[1].new_call(Server.trading.accept(party.id, turn)),
      party.clients[2].new_call(Server.trading.move_on(party.id, 18)),
    )
    expect party.board().phase is :over
    expect party.board().hand(0) == if is_accepted { [1, 2] } else { [0, 1] }
  })
}

test "a turn that's taken as it's skipped is used once" {
  play(() => {
    party = party_of_three()
    wait(2m)
    is_taken = wins_race(
      party.clients[0].new_call(Server.trading.propose(party.id, 0, 0, 1, 2)),
      party.clients[2].new_call(Server.trading.move_on(party.id, 0)),
    )
    shown = party.board()
    expect shown.turn == 1
    expect (shown.offers.size, shown.skipped_turns.size) == if is_taken { (1, 0) } else { (0, 1) }
  })
}

test "someone who sits down during the deal is either turned away, or holds it up" {
  play(() => {
    (ann, cy) = (joined("ann"), joined("cy"))
    game = hosted(ann, [joined("bo")])
    is_dealt = wins_race(
      ann.new_call(Server.dealing.deal(Seen.of(game))),
      cy.new_call(Server.seating.sit_down(game.code)),
    )
    if is_dealt {
      expect board_of(ann, game.id).players.size == 2
    } else {
      expect lobby_of(ann, game.id).guests.size == 3
    }
  })
}
