import calls { Edit, Seen }
import tasks
import test_tabs { css }
import server/scenarios { wait }
import ../share/setup { Setup }
import ./account { joined }
import ./dealing
import ./games
import ./hosting { lobby_of, with_objects }
import ./main { play }
import ./party { dealt_to, party_of_three }

test "one player starts a rematch, and the others are offered a seat" with scenarios, test_tabs {
  play(() => {
    party = party_of_three()
    expect party.clients[1].send(Server.rematch.play_again(party.id)) fails e
      and e.message == "Finish this game first."
    party.pass_to_the_end()
    (first, second, names) = (party.tab(0), party.tab(1), party.names())
    second.click("Play again")
    wait(2s)
    first.click("Join {names[1]}'s rematch")
    expect first.texts(css(".guest")) == [names[1], names[0]] and first.count(css(".heap li")) == 6

    second.back()
    second.click("Go to your rematch")
    expect second.address() == first.address()
  })
}

test "players who all ask for a rematch at once end up at one table" with scenarios {
  play(() => {
    party = party_of_three()
    party.pass_to_the_end()
    ids = tasks.map_index(3, seat => party.clients[seat].send(Server.rematch.play_again(party.id)))
    expect lobby_of(party.clients[0], ids[0]).guests.size == 3
  })
}

test "someone who is removed from a rematch can't get back in through the old game" with scenarios {
  play(() => {
    party = party_of_three()
    party.pass_to_the_end()
    (host, asking) = (copy party.clients[0], Server.rematch.play_again(party.id))
    (id, _) = (host.send(asking), party.clients[1].send(asking))
    host.send(Server.hosting.remove_player(id, lobby_of(host, id).guests[1].id))
    expect party.clients[1].send(asking) != id
  })
}

test "someone who is too late for a rematch is told so" with scenarios, test_tabs {
  play(() => {
    party = party_of_three()
    party.pass_to_the_end()
    (host, asking) = (copy party.clients[0], Server.rematch.play_again(party.id))
    (id, _) = (host.send(asking), party.clients[1].send(asking))
    tab = party.tab(2)
    tab.set_network(:late_request(2s))
    tab.click("Join {party.names()[0]}'s rematch")
    host.send(Server.dealing.deal(Seen.of(lobby_of(host, id))))
    wait(10s)
    expect party.clients[2].send(Server.games.mine()).size == 1
    expect tab.has_text(css("body"), "This game has already started.")
  })
}

type Meanwhile = nothing | dealt | called_off | guest_removed | replaced | overtaken

test "a rematch's button leads to that rematch or to none, whatever has happened since"
    with scenarios, test_tabs {
  play(() => {
    party = party_of_three()
    party.pass_to_the_end()
    (host, guest, asking) =
      (copy party.clients[0], copy party.clients[1], Server.rematch.play_again(party.id))
    (id, _) = (host.send(asking), guest.send(asking))
    (tab, table) = (party.tab(2), lobby_of(host, id))
    tab.set_network(:late_request(2s))
    tab.click("Join {party.names()[0]}'s rematch")

    meanwhile = Meanwhile.all[each(0..6)]
    match meanwhile {
      :nothing => {}
      :dealt => host.send(Server.dealing.deal(Seen.of(table)))
      :guest_removed => host.send(Server.hosting.remove_player(id, table.guests[1].id))
      :overtaken => _ = guest.send(Server.rematch.start_another(party.id))
      :called_off | :replaced => host.send(Server.hosting.call_off(id))
    }

    if meanwhile is :replaced { _ = guest.send(asking) }
    wait(10s)
    expected: List<Text> = if meanwhile is :nothing | :overtaken {
      [id, party.id]
    } else {
      [party.id]
    }

    expect party.clients[2].send(Server.games.mine()).map(game => game.id) == expected
  })
}

test "a player who can't get a seat starts another rematch, and the first carries on"
    with scenarios, test_tabs {
  play(() => {
    (ann, bo, cy) = (joined("Ann"), joined("Bo"), joined("Cy"))
    chosen = with_objects(16)
    party = dealt_to([copy ann, copy bo, copy cy], chosen)
    party.swap(0, 2)
    party.pass_to_the_end()
    [anns_tab, bos_tab, cys_tab] = [ann, bo, cy].map(player => player.open_tab("/games/{party.id}"))
      else panic("there are three")
    standings = cys_tab.texts(css(".standings > li"))
    expect cys_tab.texts(css(".fanfare button")) == ["Play again"]

    anns_id = ann.send(Server.rematch.play_again(party.id))
    code = lobby_of(ann, anns_id).code
    for number in 0..7 {
      _ = joined("friend{number}").send(Server.seating.sit_down(code))
    }

    anns_table = lobby_of(ann, anns_id)
    wait(2s)
    expect anns_tab.texts(css(".fanfare button")) == ["Go to your rematch"]
    bos_tab.click("Join Ann's rematch")
    expect bos_tab.is_visible("This table is full.")

    bos_tab.click("Start another rematch")
    expect bos_tab.texts(css(".guest")) == ["Bo"] and bos_tab.is_visible("Edit")
    expect bos_tab.texts(css(".heap li")).sorted()
      == chosen.objects.lines().map(it => Text(it)).sorted()
    wait(2s)
    for tab in [anns_tab, cys_tab] {
      expect tab.texts(css(".fanfare button")) == ["Join Bo's rematch", "Start another rematch"]
    }

    expect cys_tab.texts(css(".standings > li")) == standings
    expect lobby_of(ann, anns_id) == anns_table and anns_table.guests.size == 8
    ann.send(Server.dealing.deal(Seen.of(anns_table)))
    cys_tab.click("Join Bo's rematch")
    expect cys_tab.address() == bos_tab.address()
  })
}

test "another rematch has the finished game's collection, and its host keeps any earlier seat"
    with scenarios, test_tabs {
  play(() => {
    party = party_of_three()
    party.pass_to_the_end()
    (host, guest, asking) =
      (copy party.clients[0], copy party.clients[1], Server.rematch.play_again(party.id))
    (first, _) = (host.send(asking), guest.send(asking))
    setup = host.send(Server.hosting.current_setup(first))
    _ = host.send(Server.hosting.update(first, Edit.of(setup, Setup {
      ..setup,
      objects: "A\nB\nC\nD",
    })))

    tab = party.tab(1)
    tab.click("Start another rematch")
    expect tab.texts(css(".guest")) == [party.names()[1]]
    expect tab.texts(css(".heap li")).sorted() == party.board().objects.sorted()
    expect lobby_of(guest, first).guests.size == 2
  })
}

test "only a finished game's players start another rematch" with scenarios {
  play(() => {
    party = party_of_three()
    asking = Server.rematch.start_another(party.id)
    expect party.clients[0].send(asking) fails e and e.message == "Finish this game first."
    party.pass_to_the_end()
    expect joined("mal").send(asking) fails e and e.kind is :not_found
  })
}

test "two players who start another rematch at once get a table each" with scenarios {
  play(() => {
    party = party_of_three()
    party.pass_to_the_end()
    _ = party.clients[2].send(Server.rematch.play_again(party.id))
    asking = Server.rematch.start_another(party.id)
    ids = tasks.map_index(2, seat => party.clients[seat].send(asking))
    for seat, id in ids {
      expect lobby_of(party.clients[seat], id).guests.map(it => it.name) == [party.names()[seat]]
    }

    // The newest is offered, and its host gets it back if they ask again from a stale screen.
    offered = party.board().rematch else panic("none is offered")
    expect ids[offered.host] == ids.max()
    expect party.clients[offered.host].send(asking) == ids[offered.host]
  })
}
