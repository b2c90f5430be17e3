import test_tabs { css }
import server/scenarios { becomes_true, wait }
import server/two_worlds
import ./account { signed_in }
import ./hosting { attic }
import ./main { play }
import ./party { dealt_to, party_of_three }
import ./rematch
import ./trading

test "hunches outlast a reload, and are marked at the end" with scenarios, test_tabs {
  play(() => {
    party = party_of_three()
    (tab, objects) = (party.tab(0), party.board().objects)
    bands = party.values(0).map(value => if value < 8 { 0 } else if value < 14 { 1 } else { 2 })
    guesses = [bands[0], bands[1], (bands[2] + 1) % 3].map(
      band => Text(["junk", "decent", "treasure"][band])
    )
    for object, guess in guesses { tab.type("Your hunch about {objects[object]}", guess) }
    tab.reload()
    expect tab.value("Your hunch about {objects[2]}") == guesses[2]

    party.pass_to_the_end()
    expect becomes_true(2s, () => tab.is_visible("You got 2 of 3 hunches right."))
    expect tab.texts(css(".hunch-mark.danger")) == ["✗ {guesses[2]}"]
  })
}

test "the arrow keys reach any hunch while the network is slow" with scenarios, test_tabs {
  play(() => {
    party = party_of_three()
    (tab, objects) = (party.tab(0), party.board().objects)
    tab.set_network(:late_request(300ms))
    for _ in 0..3 { tab.press_in("Your hunch about {objects[0]}", "arrowdown") }
    wait(5s)
    expect party.board().hunches[0] == :treasure
  })
}

test "each picker shows its latest pick at once, and saves it, whatever the network does"
    with scenarios, test_tabs {
  play(() => {
    party = party_of_three()
    (tab, objects) = (party.tab(0), party.board().objects)
    pickers = objects.map(name => Text("Your hunch about {name}"))
    tab.set_network(
      each(:late_request(2s), :lost_request(1), :lost_reply(1), :repeat(5s), :offline)
    )
    var picked = List.filled(6, Hunch.unsure)
    for (object, hunch) in [
      (0, Hunch.junk),
      (1, Hunch.decent),
      (0, Hunch.treasure),
      (1, Hunch.unsure),
    ] {
      tab.type(pickers[object], hunch.name)
      picked[object] = hunch
      expect pickers.map(picker => tab.value(picker)) == picked.map(it => Text(it.name))
    }

    tab.set_network(:ok)
    wait(30s)
    expect party.board().hunches == picked
    expect pickers.map(picker => tab.value(picker)) == picked.map(it => Text(it.name))
  })
}

test "a hunch has to be about an object in the game, and come before the end" with scenarios {
  play(() => {
    party = party_of_three()
    expect party.clients[0].send(Server.hunches.note(party.id, 6, :junk)) fails e
      and e.message == "That object isn't in this game."
    party.pass_to_the_end()
    expect party.clients[0].send(Server.hunches.note(party.id, 0, :junk)) fails e
      and e.message.contains("too late to guess")
  })
}

test "neither a rival nor an admin can tell that a player has a hunch" with scenarios {
  set_time_limit(5m)
  two_worlds.run(play, worlds => {
    party = party_of_three()
    (guesser, outsiders) = (copy party.clients[0], [copy party.clients[1], signed_in("admin")])
    _ = worlds.secretly(
      owner: guesser,
      outsiders: outsiders,
      () => guesser.post_call(Server.hunches.note(party.id, 0, :treasure)),
    )

    // The rival makes each move that the test can't make up by itself.
    party.swap(0, 2)
    outsiders[0].send(Server.trading.withdraw(party.id, party.offer(0, 2)))
    outsiders[0].send(Server.trading.refuse(party.id, party.offer(4, 0)))
    wait(2m)
    outsiders[0].send(Server.trading.move_on(party.id, 3))
    finished = dealt_to(outsiders)
    finished.pass_until(4)
    finished.swap_with_barrow(0, 4)
    finished.swap_with_barrow(2, 5)
    finished.pass_to_the_end()
    for outsider in outsiders {
      _ = outsider.send(Server.hosting.create(attic))
      _ = outsider.post_call(Server.rematch.play_again(party.id))
      _ = outsider.send(Server.rematch.play_again(finished.id))
      _ = outsider.send(Server.rematch.start_another(finished.id))
    }
  })
}
