import test_tabs { css, open_tab }
import server/scenarios { anonymous }
import ./account { join_by_form, joined, signed_in }
import ./hosting { hosted }
import ./main { play }
import ./party { dealt_to, party_of_three }

test "a newcomer has no games, and a sign-out clears every tab" with scenarios, test_tabs {
  play(() => {
    tab = open_tab("/")
    join_by_form(tab, "ann")
    expect tab.is_visible("No games yet. Host one, or join a friend's.")
    open_tab("/").click("Sign out")
    expect tab.is_visible("Sign in") and not tab.is_visible("Your games")
  })
}

test "each player is sent their rivals' values, and not their own" with scenarios {
  play(() => {
    party = party_of_three()
    for viewer in 0..3 {
      shown = party.board(viewer)
      expect shown.objects.sorted() == ["Bicycle", "Globe", "Kite", "Lamp", "Spoon", "Teapot"]
      expect shown.holders == [0, 0, 1, 1, 2, 2]
      for seat, player in shown.players { expect (player.values is none) == (seat == viewer) }
    }

    values = [0, 1, 2].map(seat => party.values(seat))
    for object in 0..6 { expect Set.of(values.map(row => row[object])).size == 3 }
  })
}

test "a stranger can't see a game, and nor can an admin" with scenarios {
  play(() => {
    looking = Server.games.show(party_of_three().id)
    expect anonymous().send(looking) fails e and e.kind is :signed_out
    expect joined("mal").send(looking) fails e and e.kind is :not_found
    expect signed_in("admin").send(looking) fails e and e.kind is :not_found
  })
}

test "the list has the games that wait for you first, and finished ones last"
    with scenarios, test_tabs {
  play(() => {
    my_turn = dealt_to([joined("Ann"), joined("Bo")])
    (me, my_name) = (copy my_turn.clients[0], my_turn.names()[0])
    (their_turn, my_answer, finished) =
      (dealt_to(my_turn.clients), dealt_to(my_turn.clients), dealt_to(my_turn.clients))
    their_turn.pass_until(if their_turn.names()[0] == my_name { 5 } else { 4 })
    if my_answer.names()[0] == my_name {
      my_answer.pass_until(1)
      _ = my_answer.offer(2, 0)
    } else {
      _ = my_answer.offer(0, 2)
    }

    my_answer.pass_to_the_end()
    finished.pass_to_the_end()
    _ = (hosted(me), hosted(my_turn.clients[1]))

    result = headline(finished.board(if finished.names()[0] == my_name { 0 } else { 1 }))
    expect me.open_tab("/").texts(css(".game-card .badge")).join(", ")
      == "Last call, Your move, Round 1 of 6, Your move, Round 3 of 6, Waiting for the deal, {result}"
  })
}
