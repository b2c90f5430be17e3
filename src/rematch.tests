import calls { Seen }
import tasks
import test_tabs { css }
import server/scenarios { wait }
import ./dealing
import ./games
import ./hosting { lobby_of }
import ./main { play }
import ./party { party_of_three }

test "one player starts a rematch, and the others are offered a seat" with scenarios, test_tabs {
  play(() => {
    party = party_of_three()
    expect party.clients[1].send(Server.rematch.play_again(party.id)) fails e
      and e.message == "Finish this game first."
    party.pass_to_the_end()
    (first, second, names) = (party.tab(0), party.tab(1), party.names())
    second.click("Play again")
    wait(2s)
    first.click("Join {names[1]}'s rematch")
    expect first.texts(css(".guest")) == [names[1], names[0]] and first.count(css(".heap li")) == 6

    second.back()
    second.click("Go to your rematch")
    expect second.address() == first.address()
  })
}

test "players who all ask for a rematch at once end up at one table" with scenarios {
  play(() => {
    party = party_of_three()
    party.pass_to_the_end()
    ids = tasks.map_index(3, seat => party.clients[seat].send(Server.rematch.play_again(party.id)))
    expect lobby_of(party.clients[0], ids[0]).guests.size == 3
  })
}

test "someone who is removed from a rematch can't get back in through the old game" with scenarios {
  play(() => {
    party = party_of_three()
    party.pass_to_the_end()
    (host, asking) = (copy party.clients[0], Server.rematch.play_again(party.id))
    (id, _) = (host.send(asking), party.clients[1].send(asking))
    host.send(Server.hosting.remove_player(id, lobby_of(host, id).guests[1].id))
    expect party.clients[1].send(asking) != id
  })
}

test "someone who is too late for a rematch is told so" with scenarios, test_tabs {
  play(() => {
    party = party_of_three()
    party.pass_to_the_end()
    (host, asking) = (copy party.clients[0], Server.rematch.play_again(party.id))
    (id, _) = (host.send(asking), party.clients[1].send(asking))
    tab = party.tab(2)
    tab.set_network(:late_request(2s))
    tab.click("Join {party.names()[0]}'s rematch")
    host.send(Server.dealing.deal(Seen.of(lobby_of(host, id))))
    wait(10s)
    expect party.clients[2].send(Server.games.mine()).size == 1
    expect tab.has_text(css("body"), "This game has already started.")
  })
}

type Meanwhile = nothing | dealt | called_off | guest_removed | replaced

test "a rematch's button leads to that rematch or to none, whatever has happened since"
    with scenarios, test_tabs {
  play(() => {
    party = party_of_three()
    party.pass_to_the_end()
    (host, guest, asking) =
      (copy party.clients[0], copy party.clients[1], Server.rematch.play_again(party.id))
    (id, _) = (host.send(asking), guest.send(asking))
    (tab, table) = (party.tab(2), lobby_of(host, id))
    tab.set_network(:late_request(2s))
    tab.click("Join {party.names()[0]}'s rematch")

    meanwhile = Meanwhile.all[each(0..5)]
    match meanwhile {
      :nothing => {}
      :dealt => host.send(Server.dealing.deal(Seen.of(table)))
      :guest_removed => host.send(Server.hosting.remove_player(id, table.guests[1].id))
      :called_off | :replaced => host.send(Server.hosting.call_off(id))
    }

    if meanwhile is :replaced { _ = guest.send(asking) }
    wait(10s)
    expected: List<Text> = if meanwhile is :nothing { [id, party.id] } else { [party.id] }
    expect party.clients[2].send(Server.games.mine()).map(game => game.id) == expected
  })
}
