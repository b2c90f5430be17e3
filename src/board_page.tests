// What a player reads on the board, compared with what their rivals are sent.
import test_tabs { css }
import server/scenarios { becomes_true, wait }
import ./account { joined }
import ./hosting { hosted }
import ./main { play, play_stacked }
import ./party { party_of_three }
import ./seating
import ./stacked_deal { stacked_party }
import ./trading

with scenarios

test "the host deals once a friend has come, and both see the board" with test_tabs {
  play(() => {
    (ann, bo) = (joined("Ann"), joined("Bo"))
    game = hosted(ann)
    host_tab = ann.open_tab("/games/{game.id}")
    expect host_tab.is_disabled("Deal")

    _ = bo.send(Server.seating.sit_down(game.code))
    tab = bo.open_tab("/games/{game.id}")
    expect not tab.is_visible("Deal") and becomes_true(2s, () => host_tab.is_enabled("Deal"))
    host_tab.click("Deal")
    expect becomes_true(2s, () => tab.is_visible("Round 1 of 6"))
    expect host_tab.count(css(".tile")) == 4 and tab.count(css(".value-list .named")) == 4
  })
}

test "the stalls have each rival's values and total, and none of your own" with test_tabs {
  play(() => {
    party = party_of_three()
    party.swap(0, 4)
    party.pass_until(3)
    (tab, names, objects) = (party.tab(1), party.names(), party.board().objects)
    (first, third) = (party.values(0), party.values(2))

    expect tab.is_visible("Round 2 of 6") and tab.count(css(".pip.reached")) == 2
    expect tab.texts(css(".stall h2")) == [names[0], "You", names[2]]
    expect tab.texts(css(".moving h2")) == [names[0]]
    expect tab.texts(css(".tile-name")) == [1, 4, 2, 3, 0, 5].map(object => objects[object])
    expect tab.texts(css(".value-tag")).join(" ")
      == "{first[1]} {first[4]} ? ? {third[0]} {third[5]}"
    expect tab.texts(css(".score strong")).join(" ")
      == "{first[1] + first[4]} ? {third[0] + third[5]}"
  })
}

test "the list of values has every rival's value, and sorts by one of them" with test_tabs {
  play(() => {
    party = party_of_three()
    (tab, objects) = (party.tab(1), party.board().objects)
    (first, third) = (party.values(0), party.values(2))
    tab.click(css("th button", text: party.names()[2]))

    order = [0, 1, 2, 3, 4, 5].sorted_by(object => (third[object], objects[object][..]))
    expect tab.texts(css(".value-list .named")) == order.map(object => objects[object])
    expect tab.texts(css(".value")).join(" ")
      == order.map(object => "{first[object]} {third[object]}").join(" ")
    expect tab.texts(css(".value.held")) == order
      .filter(object => object / 2 != 1)
      .map(object => "{if object < 2 { first[object] } else { third[object] }}")
    for object, name in objects {
      expect tab.attribute("Your hunch about {name}", "class")?.contains("held")
        == (object / 2 == 1)
    }
  })
}

test "the ledger has every turn and what came of it, newest first" with test_tabs {
  play(() => {
    party = party_of_three()
    _ = party.offer(0, 2)
    party.swap(2, 4)
    party.pass_until(3)
    wait(2m)
    party.clients[1].send(Server.trading.move_on(party.id, 3))
    party.clients[0].send(Server.trading.refuse(party.id, party.offer(3, 1)))

    (tab, names, objects) = (party.tab(0), party.names(), party.board().objects)
    expect tab.texts(css(".ledger :is(h3, .deed, .status, .swap-line)")) == [
      "Round 2",
      "{names[1]} offered you", "Refused", "{objects[3]} for {objects[1]}",
      "You ran out of time",
      "Round 1",
      "{names[2]} passed",
      "{names[1]} offered {names[2]}", "Accepted", "{objects[2]} for {objects[4]}",
      "You offered {names[1]}", "Lapsed", "{objects[0]} for {objects[2]}",
    ]
  })
}

test "the values stay sorted as objects arrive, and your own only sort at the end" with test_tabs {
  play_stacked(() => {
    party = stacked_party()
    anns = party.tab(0)
    for _ in 0..2 { anns.click(css("th button", text: "Bo")) }
    expect anns.texts(css(".value-list .named"))
      == ["Candle", "Umbrella", "Kite", "Spoon", "Bicycle", "Teapot"]

    party.pass_until(6)
    wait(2s)
    expect anns.texts(css(".value-list .named"))
      == ["Candle", "Lamp", "Umbrella", "Kite", "Spoon", "Globe", "Bicycle", "Teapot"]
    expect anns.texts(css("th button")) == ["Object", "Bo", "Cy"]

    party.pass_to_the_end()
    wait(2s)
    expect anns.texts(css("th button")) == ["Object", "You", "Bo", "Cy"]
  })
}
