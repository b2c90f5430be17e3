// The toasts that tell a player what came of a move, in the deal that stacked_deal.tests describes.
import test_tabs { BrowserTab, css }
import server/scenarios { wait }
import ./main { play_stacked }
import ./stacked_deal { bicycle, globe, kite, lamp, spoon, stacked_party, teapot }
import ./trading

with scenarios

// In the order in which they came, and without the button that dismisses each.
fn toasts_on(tab: BrowserTab) -> List<Text> {
  tab.texts(css(".toast")).reversed().map(toast => toast.replace(" ×", ""))
}

test "a swap with the barrow tells its maker the verdict, and a rival that their offer lapsed"
    with test_tabs {
  play_stacked(() => {
    party = stacked_party()
    party.pass_until(4)
    _ = party.offer(bicycle, spoon)
    party.pass_until(6)
    (anns, bos, cys) = (party.tab(0), party.tab(1), party.tab(2))
    party.swap_with_barrow(spoon, lamp)
    wait(2s)
    expect toasts_on(anns) == ["Equal. Lamp is worth as much to you as Spoon."]
    expect toasts_on(bos) == ["Your offer for Spoon has lapsed."]
    expect toasts_on(cys).is_empty()

    for tab in [anns, bos] {
      tab.reload()
      wait(2s)
      expect tab.is_visible("Round 3 of 6") and toasts_on(tab).is_empty()
    }
  })
}

test "an older offer that's accepted after a swap with the barrow is the newer trade"
    with test_tabs {
  play_stacked(() => {
    party = stacked_party()
    party.pass_until(4)
    _ = party.offer(bicycle, kite)
    party.pass_until(6)
    (anns, bos) = (party.tab(0), party.tab(1))
    party.swap_with_barrow(spoon, globe)
    wait(2s)
    anns.click("Accept Bicycle for Kite")
    wait(2s)
    expect toasts_on(anns) == [
      "Better! Globe is worth more to you than Spoon.",
      "Better! Bicycle is worth more to you than Kite.",
    ]
    expect anns.texts(css(".verdict p")) == ["Kite → Bicycle", "Spoon → Globe"]
    expect toasts_on(bos) == ["Better! Kite is worth more to you than Bicycle."]
  })
}

test "a page that catches up has a toast for each offer, and then for each swap with the barrow"
    with test_tabs {
  play_stacked(() => {
    party = stacked_party()
    party.pass_until(3)
    _ = party.offer(spoon, teapot)
    party.pass_until(6)
    anns = party.tab(0)
    anns.hide()
    wait(1s)
    party.swap_with_barrow(spoon, globe)
    party.swap(bicycle, kite)
    expect toasts_on(anns).is_empty()

    wait(16s)
    expect toasts_on(anns) == [
      "Your offer for Teapot has lapsed.",
      "Better! Bicycle is worth more to you than Kite.",
      "Better! Globe is worth more to you than Spoon.",
    ]
  })
}

test "news that reads like an earlier toast still gets its own" with test_tabs {
  play_stacked(() => {
    party = stacked_party()
    anns = party.tab(0)
    for turn in [0, 3] {
      party.pass_until(turn)
      party.clients[1].send(Server.trading.refuse(party.id, party.offer(spoon, bicycle)))
      wait(2s)
      expect toasts_on(anns) == ["Bo refused your offer for Bicycle."]
      wait(10s)
      expect toasts_on(anns).is_empty()
    }
  })
}
