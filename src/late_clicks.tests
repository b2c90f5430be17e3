// A click that was meant for one button, and lands just after a rival's move has put another there.
import test_tabs { BrowserTab, css }
import server/scenarios { wait }
import ./main { play_stacked }
import ./party { Party }
import ./stacked_deal { bicycle, kite, spoon, stacked_party, teapot }
import ./trading

with scenarios

// Bo offers Bicycle for Ann's Spoon on turn 1, Cy offers Teapot for her Kite, and it's her turn.
fn two_offers_to_ann() -> Party {
  party = stacked_party()
  party.pass_until(1)
  _ = (party.offer(bicycle, spoon), party.offer(teapot, kite))
  party
}

// Times count from when the page shows a change, and `becomes_true` only looks every 0.4 seconds.
fn wait_until_shown(is_shown: fn() -> Bool) {
  for _ in 0..100 {
    if is_shown() { return }
    wait(20ms)
  }

  expect is_shown()
}

fn withdraw_first_offer(party: Party, anns: BrowserTab) {
  party.clients[1].send(Server.trading.withdraw(party.id, 1))
  wait_until_shown(() => anns.count(css(".offer")) == 1)
}

// Clicks wherever the pointer was left.
fn click_in_place(tab: BrowserTab) {
  tab.pointer_down()
  tab.pointer_up()
}

test "an answer to an offer that's just been withdrawn doesn't go to the next" with test_tabs {
  set_time_limit(3m)
  play_stacked(() => {
    party = two_offers_to_ann()
    anns = party.tab(0)
    anns.resize(each(390, 1280), 800)
    anns.hover("{each("Accept", "Refuse")} Bicycle for Spoon")
    spot = anns.bounding_box("Accept Bicycle for Spoon")
    withdraw_first_offer(party, anns)
    expect anns.bounding_box("Accept Teapot for Kite").overlaps(spot)

    wait(each(50ms, 300ms, 900ms))
    click_in_place(anns)
    wait(5s)
    expect party.board().hand(0) == [spoon, kite]
    expect party.board().offers.map(offer => offer.status) == [:withdrawn, :open]

    anns.click("Accept Teapot for Kite")
    expect party.board().hand(0) == [spoon, teapot]
  })
}

test "a skip that comes just too late doesn't pass your own turn" with test_tabs {
  set_time_limit(3m)
  play_stacked(() => {
    party = stacked_party()
    wait(2m)
    bos = party.tab(1)
    spot = bos.bounding_box("Skip their turn")
    bos.point_at("Skip their turn", spot.width * 0.75, spot.height / 2.0)
    is_skipped = each(true, false)
    if is_skipped {
      party.clients[2].send(Server.trading.move_on(party.id, 0))
    } else {
      party.pass_until(1)
    }

    wait_until_shown(() => bos.is_visible("Pass"))
    expect bos.bounding_box("Pass").overlaps(spot)

    delay = each(50ms, 900ms)
    wait(delay)
    click_in_place(bos)
    wait(1500ms - delay)
    expect party.board().mover == 1
    expect party.board().skipped_turns.size == if is_skipped { 1 } else { 0 }

    click_in_place(bos)
    expect party.board().mover == 2
  })
}

test "picking objects starts no wait" with test_tabs {
  play_stacked(() => {
    party = stacked_party()
    anns = party.tab(0)
    party.pass_until(3)
    wait(5s)
    for name in ["Spoon", "Bicycle"] { anns.click(css(".tile-name", text: name)) }
    expect anns.is_enabled("Offer this swap")
    anns.click("Offer this swap")
    expect party.board().offers.map(offer => (offer.swap.given, offer.swap.wanted))
      == [(spoon, bicycle)]
  })
}
