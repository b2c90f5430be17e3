// The barrow on the page, in the deal that stacked_deal.tests describes.
import test_tabs { css }
import server/scenarios { wait }
import ../share/setup { Setup }
import ./hosting { with_objects }
import ./main { play, play_stacked }
import ./party { party_of_three }
import ./stacked_deal { bicycle, globe, kite, lamp, object_names, spoon, stacked_party }
import ./trading

with scenarios

test "the board says how many objects are to come, and shows each as it arrives" with test_tabs {
  play_stacked(() => {
    party = stacked_party()
    (tab, names) = (party.tab(0), object_names.words().list().map(name => Text(name)))
    for (turn, arrived, to_come) in [
      (0, 0, "6 objects are to come, from round 3."),
      (5, 0, "6 objects are to come, from round 3."),
      (6, 2, "4 objects are to come, from round 4."),
      (9, 4, "2 objects are to come, from round 5."),
      (12, 6, ""),
      (15, 6, ""),
    ] {
      party.pass_until(turn)
      wait(2s)
      expect tab.texts(css(".to-come")).join("") == to_come
      expect tab.texts(css(".barrow .tile-name")) == names[6..6 + arrived]
      expect tab.count(css(".value-list .named")) == 6 + arrived
      expect names[6 + arrived..].all(name => not tab.screen().contains(name))
    }
  })
}

test "with the box unticked or nothing spare, the board has no barrow" with test_tabs {
  play(() => {
    party = party_of_three(each(with_objects(6), Setup { ..with_objects(16), wants_barrow: false }))
    party.pass_until(each(0, 12))
    expect not party.tab(0).screen().lower_ascii().contains("barrow")
  })
}

test "a player picks from the barrow as from a stall, and everyone sees what's left"
    with test_tabs {
  play_stacked(() => {
    party = stacked_party()
    party.pass_until(6)
    (anns, bos) = (party.tab(0), party.tab(1))
    expect anns.texts(css("tr:has(.on-barrow) .value")) == ["6", "19", "17", "1"]
    anns.click(css(".tile-name", text: "Globe"))
    expect anns.is_disabled("Swap with the barrow")
    anns.click(css(".tile-name", text: "Bicycle"))
    anns.click(css(".tile-name", text: "Spoon"))
    expect anns.is_enabled("Offer this swap") and not anns.is_visible("Swap with the barrow")
    anns.click(css(".tile-name", text: "Globe"))
    expect anns.texts(css(".turn-bar .badge")) == ["You ?"]
      and not anns.is_visible("Offer this swap")
    anns.set_network(
      each(:ok, :lost_reply(1), :repeat(5s)),
      only: "/_calls/trading/swap_with_barrow",
    )
    anns.click("Swap with the barrow")

    wait(45s)
    expect anns.texts(css(".mine .tile-name")) == ["Kite", "Globe"] and anns.is_visible("Bo's turn")
    expect anns.texts(css(".swaps-left .badge")) == ["You: 2", "Bo: 3", "Cy: 3"]
    expect bos.texts(css(".swaps-left .badge")) == ["Ann: 2", "You: 3", "Cy: 3"]
    expect bos.texts(css(".barrow .tile-name")) == ["Spoon", "Lamp"]
    expect bos.texts(css("tr:has(.on-barrow) .named")) == ["Lamp", "Spoon"]
  })
}

test "the page shows why a fourth swap is refused, and an offer can still be made" with test_tabs {
  play_stacked(() => {
    party = stacked_party()
    for (turn, given, taken) in [(6, spoon, globe), (9, globe, lamp), (12, lamp, spoon)] {
      party.pass_until(turn)
      party.swap_with_barrow(given, taken)
    }

    party.pass_until(15)
    tab = party.tab(0)
    for name in ["Spoon", "Globe"] { tab.click(css(".tile-name", text: name)) }
    tab.click("Swap with the barrow")
    expect tab.is_visible("You've used your three swaps with the barrow.")
    tab.click(css(".tile-name", text: "Bicycle"))
    tab.click("Offer this swap")
    expect party.board().offers.size == 1
  })
}

test "a player hears their verdict, and is reminded of it, while rivals see the gain"
    with test_tabs {
  play_stacked(() => {
    party = stacked_party()
    party.pass_until(6)
    (anns, bos) = (party.tab(0), party.tab(1))
    expect anns.texts(css(".ledger :is(h3, .deed)"))[..4]
      == ["Round 3", "Lamp arrived on the barrow", "Globe arrived on the barrow", "Round 2"]
    party.swap_with_barrow(spoon, globe)
    wait(2s)
    expect anns.texts(css(".toast")) == ["Better! Globe is worth more to you than Spoon. ×"]
    expect anns.texts(css(".verdict > *")) == ["Spoon → Globe", "better"]
    expect anns.texts(css(".ledger .badge")) == ["You: better"]
    expect bos.texts(css(".ledger .badge")) == ["Ann +11"]
      and bos.count(css(".toast, .verdict")) == 0

    party.pass_until(9)
    wait(2s)
    anns.reload()
    for name in ["Globe", "Spoon"] { anns.click(css(".tile-name", text: name)) }
    expect anns.texts(css(".turn-bar .badge")) == ["You: worse"] and anns.count(css(".toast")) == 0
    expect bos.texts(css(".ledger :is(h3, .deed, .swap-line)"))[..11] == [
      "Round 4", "Radio arrived on the barrow", "Drum arrived on the barrow",
      "Round 3", "Cy passed", "You passed", "Ann swapped with the barrow", "Spoon for Globe",
      "Lamp arrived on the barrow", "Globe arrived on the barrow",
      "Round 2",
    ]
  })
}

test "the results have each chain in the order of its swaps, and mark a hunch about an arrival"
    with test_tabs {
  play_stacked(() => {
    party = stacked_party()
    party.pass_until(4)
    offered = party.offer(bicycle, kite)
    party.pass_until(6)
    party.swap_with_barrow(spoon, globe)
    party.clients[0].send(Server.trading.accept(party.id, offered))
    party.pass_until(9)
    party.swap_with_barrow(bicycle, lamp)
    tab = party.tab(0)
    tab.type("Your hunch about Globe", "treasure")
    party.pass_to_the_end()
    wait(2s)

    // Bo has Kite 12 and Umbrella 14, and Cy has Teapot 16 and Candle 8.
    expect tab.texts(css(".standings h2")) == ["Bo", "Cy", "You"]
    expect tab.texts(css(".final-score > *"))
      == ["+7 by trading", "26", "±0 by trading", "24", "+6 by trading", "19"]
    expect tab.texts(css(".standings > li:last-child .journey li > span"))
      == ["Spoon 4", "Globe 15", "Kite 9", "Bicycle 18", "Lamp 4"]
    expect tab.is_visible("You got 1 of 1 hunch right.") and tab.count(css(".on-barrow")) == 6

    tab.click("Play again")
    expect tab.count(css(".heap li")) == 16
    tab.click("Edit")
    expect tab.is_checked("Bring in spare objects on a barrow")
  })
}

test "the rules on the page explain the barrow" with test_tabs {
  play_stacked(() => {
    tab = stacked_party().tab(0)
    tab.click("How to play")
    expect tab.is_visible("If there's a barrow, you can swap with it three times.")
  })
}

test "a player is only told to pick from the barrow while they can swap with it" with test_tabs {
  play_stacked(() => {
    party = stacked_party()
    anns = party.tab(0)
    without_barrow = "Pick one of your objects and one of a rival's."
    expect anns.is_visible(without_barrow)
    for (turn, given, taken) in [(6, spoon, globe), (9, globe, lamp), (12, lamp, spoon)] {
      party.pass_until(turn)
      wait(2s)
      expect anns.is_visible("Pick one of your objects, and one of a rival's or the barrow's.")
      party.swap_with_barrow(given, taken)
    }

    party.pass_until(15)
    wait(2s)
    expect anns.is_visible(without_barrow)
  })
}
