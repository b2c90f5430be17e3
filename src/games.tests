import test_tabs { open_tab }
import server/scenarios { anonymous }
import ./account { join_by_form, joined, signed_in }
import ./main { play }
import ./party { party_of_three }

test "a newcomer has no games, and a sign-out clears every tab" with scenarios, test_tabs {
  play(() => {
    tab = open_tab("/")
    join_by_form(tab, "ann")
    expect tab.is_visible("No games yet. Host one, or join a friend's.")
    open_tab("/").click("Sign out")
    expect tab.is_visible("Sign in") and not tab.is_visible("Your games")
  })
}

test "each player is sent their rivals' values, and not their own" with scenarios {
  play(() => {
    party = party_of_three()
    for viewer in 0..3 {
      shown = party.board(viewer)
      expect shown.objects.sorted() == ["Bicycle", "Globe", "Kite", "Lamp", "Spoon", "Teapot"]
      expect shown.holders == [0, 0, 1, 1, 2, 2]
      for seat, player in shown.players { expect (player.values is none) == (seat == viewer) }
    }

    values = [0, 1, 2].map(seat => party.values(seat))
    for object in 0..6 { expect Set.of(values.map(row => row[object])).size == 3 }
  })
}

test "a stranger can't see a game, and nor can an admin" with scenarios {
  play(() => {
    looking = Server.games.show(party_of_three().id)
    expect anonymous().send(looking) fails e and e.kind is :signed_out
    expect joined("mal").send(looking) fails e and e.kind is :not_found
    expect signed_in("admin").send(looking) fails e and e.kind is :not_found
  })
}
