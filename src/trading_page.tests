// Playing through the page.
import test_tabs { css }
import server/scenarios { becomes_true, wait }
import ../share/terms { Swap }
import ./main { play, play_stacked }
import ./party { party_of_three, with_sign }
import ./stacked_deal { bicycle, spoon, stacked_party, teapot, umbrella }
import ./trading { in_a_word }

with scenarios

test "a player picks two objects and offers them, and the rival accepts" with test_tabs {
  play(() => {
    party = party_of_three()
    (first, second, third) = (party.tab(0), party.tab(1), party.tab(2))
    (names, objects) = (party.names(), party.board().objects)
    (first_gain, second_gain) = (party.gain_badge(0, 1, 2), party.gain_badge(1, 2, 1))
    expect first.title() == "Your move · Attic" and first.is_disabled("Offer this swap")
    expect second.is_visible("{names[0]}'s turn") and not second.is_visible("Pass")

    for object in [0, 1, 4, 2] { first.click(css(".tile-name", text: objects[object])) }
    expect first.texts(css(".turn-bar .badge")) == ["You ?", second_gain]
    expect first.texts(css(".lure")) == [2, 3, 4, 5].map(object => {
      "{with_sign(party.values(object / 2)[1] - party.values(object / 2)[object])} for them"
    })

    first.click("Offer this swap")

    wait(2s)
    expect third.texts(css(".offer .badge")) == [first_gain, second_gain]
    expect third.texts(css(".offer h3")) == ["{names[0]} offered {names[1]}"]
    expect third.count(css(".offer button")) == 0
    expect second.texts(css(".offer .badge")) == [first_gain, "You ?"]
    expect second.texts(css(".barter dt, .barter dd"))
      == ["You give", objects[2], "You get", objects[1]]
    second.click("Accept {objects[1]} for {objects[2]}")
    expect party.board().holders == [0, 1, 0, 1, 2, 2]
  })
}

test "one offer is refused, and another is withdrawn" with test_tabs {
  play(() => {
    party = party_of_three()
    _ = (party.offer(0, 2), party.offer(3, 4))
    (tab, objects) = (party.tab(1), party.board().objects)
    tab.click("Refuse {objects[0]} for {objects[2]}")
    wait(1s)
    tab.click("Withdraw {objects[3]} for {objects[4]}")
    expect party.board().offers.map(offer => offer.status) == [:refused, :withdrawn]
    expect tab.is_visible("Nothing is on offer just now.")
  })
}

test "a player whose acceptance is overtaken is told that the offer lapsed" with test_tabs {
  play(() => {
    party = party_of_three()
    _ = (party.offer(0, 2), party.offer(2, 4))
    (tab, objects) = (party.tab(1), party.board().objects)
    tab.set_network(:late_request(2s), only: "/_calls/trading/accept")
    tab.click("Accept {objects[0]} for {objects[2]}")
    party.clients[2].send(Server.trading.accept(party.id, 1))
    expect becomes_true(5s, () => tab.has_text(css("body"), "That offer has lapsed"))
    expect party.board().holders == [0, 0, 2, 1, 1, 2]
  })
}

test "a pass uses one turn, whatever the network does" with test_tabs {
  play(() => {
    party = party_of_three()
    tab = party.tab(0)
    tab.set_network(
      each(:lost_request(1), :lost_reply(1), :repeat(5s)),
      only: "/_calls/trading/pass",
    )
    tab.click("Pass")
    wait(45s)
    expect party.board().turn == 1 and tab.is_visible("{party.names()[1]}'s turn")
  })
}

test "the page offers to go on without someone once their time is up" with test_tabs {
  play(() => {
    party = party_of_three()
    _ = party.offer(0, 2)
    party.pass_until(17)
    tab = party.tab(0)
    for label in ["Skip their turn", "End the game now"] {
      expect not tab.is_visible(label)
      wait(125s)
      tab.click(label)
    }

    expect party.board().phase is :over
  })
}

test "each trader is told their own verdict, and is reminded if the swap comes up again"
    with test_tabs {
  play(() => {
    party = party_of_three()
    (tabs, objects) = ([0, 1, 2].map(seat => party.tab(seat)), party.board().objects)
    party.swap(0, 2)
    wait(2s)
    for (seat, given, received) in [(0, 0, 2), (1, 2, 0)] {
      word = in_a_word(party.values(seat)[received] - party.values(seat)[given])
      expect tabs[seat].texts(css(".verdict > *"))
        == ["{objects[given]} → {objects[received]}", Text(word)]
      toast = copy tabs[seat].texts(css(".toast"))[0]
      expect toast.lower_ascii().starts_with(word)
      expect toast.contains("{objects[received]} is worth") and toast.contains(" {objects[given]}.")
    }

    expect tabs[2].count(css(".verdict, .toast")) == 0

    _ = party.offer(0, 2)
    wait(2s)
    going_back = in_a_word(party.values(0)[0] - party.values(0)[2])
    expect tabs[0].texts(css(".offer .badge")) == [party.gain_badge(1, 0, 2), "You: {going_back}"]
    party.clients[0].send(Server.trading.refuse(party.id, 1))
    expect becomes_true(
      2s,
      () => tabs[1].has_text(css("body"), "refused your offer for {objects[2]}."),
    )
    expect tabs[1].count(css(".toast")) == 2
  })
}

test "a hidden tab's title says when it's your move" with test_tabs {
  play(() => {
    party = party_of_three()
    tab = party.tab(1)
    tab.hide()
    expect tab.title() == "Attic"
    party.pass_until(1)
    expect becomes_true(20s, () => tab.title() == "Your move · Attic")
  })
}

test "a pick is dropped if that object goes to someone else" with test_tabs {
  play(() => {
    party = party_of_three()
    turn = party.offer(0, 4)
    (tab, objects) = (party.tab(1), party.board().objects)
    for object in [2, 4] { tab.click(css(".tile-name", text: objects[object])) }
    expect tab.is_enabled("Offer this swap")
    party.clients[2].send(Server.trading.accept(party.id, turn))
    expect becomes_true(2s, () => tab.is_disabled("Offer this swap"))
  })
}

test "ending the last call leaves an offer unanswered, and brings up the results" with test_tabs {
  play_stacked(() => {
    party = stacked_party()
    party.clients[0].send(Server.trading.withdraw(party.id, party.offer(spoon, bicycle)))
    _ = party.offer(umbrella, teapot)
    party.pass_to_the_end()
    anns = party.tab(0)
    expect anns.is_visible("No turns are left")

    wait(125s)
    anns.click("End the game now")
    expect anns.texts(css(".ledger .status")) == ["Unanswered", "Withdrawn"]
    expect anns.texts(css("h1")) == ["Cy wins"]
    expect anns.texts(css(".final-score strong")) == ["24", "19", "13"]
  })
}

test "a player whose time is up can still make the offer that they picked" with test_tabs {
  play_stacked(() => {
    party = stacked_party()
    anns = party.tab(0)
    for name in ["Spoon", "Bicycle"] { anns.click(css(".tile-name", text: name)) }
    wait(125s)
    expect anns.is_visible("Your time is up, so the others may skip you.")

    anns.click("Offer this swap")
    expect party.board().open_offers().map(offer => offer.swap)
      == [Swap { proposer: 0, given: spoon, responder: 1, wanted: bicycle }]
    expect party.board().skipped_turns.is_empty() and anns.is_visible("Bo's turn")
  })
}
