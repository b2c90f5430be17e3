// A click that was meant for one button, and lands just after a rival's move has put another there.
import calls { Seen }
import random { Rng }
import test_tabs { BrowserTab, css }
import server/scenarios { wait }
import ../share/board { Board }
import ../share/terms { barrow_swaps_left, the_barrow }
import ./account { joined }
import ./dealing
import ./hosting { hosted }
import ./main { play_stacked }
import ./party { Party }
import ./stacked_deal { bicycle, kite, spoon, stacked_party, teapot }
import ./trading

with scenarios

// Bo offers Bicycle for Ann's Spoon on turn 1, Cy offers Teapot for her Kite, and it's her turn.
fn two_offers_to_ann() -> Party {
  party = stacked_party()
  party.pass_until(1)
  _ = (party.offer(bicycle, spoon), party.offer(teapot, kite))
  party
}

// Times count from when the page shows a change, and `becomes_true` only looks every 0.4 seconds.
fn wait_until_shown(is_shown: fn() -> Bool) {
  for _ in 0..100 {
    if is_shown() { return }
    wait(20ms)
  }

  expect is_shown()
}

fn withdraw_first_offer(party: Party, anns: BrowserTab) {
  party.clients[1].send(Server.trading.withdraw(party.id, 1))
  wait_until_shown(() => anns.count(css(".offer")) == 1)
}

// Clicks wherever the pointer was left.
fn click_in_place(tab: BrowserTab) {
  tab.pointer_down()
  tab.pointer_up()
}

test "an answer to an offer that's just been withdrawn doesn't go to the next" with test_tabs {
  set_time_limit(3m)
  play_stacked(() => {
    party = two_offers_to_ann()
    anns = party.tab(0)
    anns.resize(each(390, 1280), 800)
    anns.hover("{each("Accept", "Refuse")} Bicycle for Spoon")
    spot = anns.bounding_box("Accept Bicycle for Spoon")
    withdraw_first_offer(party, anns)
    expect anns.bounding_box("Accept Teapot for Kite").overlaps(spot)

    wait(each(50ms, 300ms, 900ms))
    click_in_place(anns)
    wait(5s)
    expect party.board().hand(0) == [spoon, kite]
    expect party.board().offers.map(offer => offer.status) == [:withdrawn, :open]

    anns.click("Accept Teapot for Kite")
    expect party.board().hand(0) == [spoon, teapot]
  })
}

test "a skip that comes just too late doesn't pass your own turn" with test_tabs {
  set_time_limit(3m)
  play_stacked(() => {
    party = stacked_party()
    wait(2m)
    bos = party.tab(1)
    spot = bos.bounding_box("Skip their turn")
    bos.point_at("Skip their turn", spot.width * 0.75, spot.height / 2.0)
    is_skipped = each(true, false)
    if is_skipped {
      party.clients[2].send(Server.trading.move_on(party.id, 0))
    } else {
      party.pass_until(1)
    }

    wait_until_shown(() => bos.is_visible("Pass"))
    expect bos.bounding_box("Pass").overlaps(spot)

    delay = each(50ms, 900ms)
    wait(delay)
    click_in_place(bos)
    wait(1500ms - delay)
    expect party.board().mover == 1
    expect party.board().skipped_turns.size == if is_skipped { 1 } else { 0 }

    click_in_place(bos)
    expect party.board().mover == 2
  })
}

test "picking objects starts no wait" with test_tabs {
  play_stacked(() => {
    party = stacked_party()
    anns = party.tab(0)
    party.pass_until(3)
    wait(5s)
    for name in ["Spoon", "Bicycle"] { anns.click(css(".tile-name", text: name)) }
    expect anns.is_enabled("Offer this swap")
    anns.click("Offer this swap")
    expect party.board().offers.map(offer => (offer.swap.given, offer.swap.wanted))
      == [(spoon, bicycle)]
  })
}

test "your own move starts no wait" with test_tabs {
  play_stacked(() => {
    party = two_offers_to_ann()
    anns = party.tab(0)
    anns.click(each("Accept Bicycle for Spoon", "Refuse Bicycle for Spoon", "Pass"))
    expect anns.is_enabled("Accept Teapot for Kite")
  })
}

test "a button that's waiting is unavailable, and keeps the focus" with test_tabs {
  play_stacked(() => {
    party = two_offers_to_ann()
    anns = party.tab(0)
    anns.focus("Accept Teapot for Kite")
    withdraw_first_offer(party, anns)
    expect anns.is_disabled("Accept Teapot for Kite") and anns.is_disabled("Pass")
    anns.press("enter")
    wait(5s)
    expect party.board().hand(0) == [spoon, kite] and anns.is_focused("Accept Teapot for Kite")

    anns.press("enter")
    expect party.board().hand(0) == [spoon, teapot]
  })
}

test "a press that begins in the wait makes no move, even if it ends after it" with test_tabs {
  play_stacked(() => {
    party = two_offers_to_ann()
    anns = party.tab(0)
    withdraw_first_offer(party, anns)
    wait(900ms)
    if each(true, false) {
      anns.finger_down("Accept Teapot for Kite", 20.0, 10.0)
      wait(200ms)
      anns.finger_up()
    } else {
      anns.point_at("Accept Teapot for Kite", 20.0, 10.0)
      anns.pointer_down()
      wait(200ms)
      anns.pointer_up()
    }

    wait(5s)
    expect party.board().hand(0) == [spoon, kite]
    if each(true, false) { anns.tap("Accept Teapot for Kite") } else { anns.press("enter") }
    expect party.board().hand(0) == [spoon, teapot]
  })
}

test "the buttons wait after the deal" with test_tabs {
  play_stacked(() => {
    (ann, bo) = (joined("Ann"), joined("Bo"))
    game = hosted(ann, [bo])
    anns = ann.open_tab("/games/{game.id}")
    ann.send(Server.dealing.deal(Seen.of(game)))
    wait_until_shown(() => anns.is_visible("Round 1 of 6"))
    expect anns.is_disabled("Pass")
    wait(1100ms)
    expect anns.is_enabled("Pass")
  })
}

test "the buttons wait if a game has moved on when Back returns to it" with test_tabs {
  play_stacked(() => {
    party = two_offers_to_ann()
    anns = party.tab(0)
    anns.click("From Spoon to Bicycle")
    party.clients[1].send(Server.trading.withdraw(party.id, 1))
    wait(5s)
    anns.back()
    wait_until_shown(() => anns.count(css(".offer")) == 1)
    expect anns.is_disabled("Accept Teapot for Kite")
    wait(1100ms)
    expect anns.is_enabled("Accept Teapot for Kite")
  })
}

// ## Whole games

type Deed = offer | pass | barrow_swap | skip | accept | refuse | withdraw

// Makes a move of that kind, and returns who made it. Returns none if there's no such move to make.
fn try_deed(party: Party, deed: Deed, edit dice: Rng) -> Size? {
  game = party.board()
  if deed is :accept | :refuse | :withdraw {
    offer = try dice.choice(game.open_offers())
    seat = if deed is :withdraw { offer.swap.proposer } else { offer.swap.responder }
    party.clients[seat].send(match deed {
      :accept => Server.trading.accept(party.id, offer.turn)
      :refuse => Server.trading.refuse(party.id, offer.turn)
      else => Server.trading.withdraw(party.id, offer.turn)
    })

    return seat
  }

  mover = try game.mover
  (given, rival) = (try dice.choice(game.hand(mover)), (mover + 1 + dice.below(2)) % 3)
  match deed {
    :offer => {
      wanted = try dice.choice(game.hand(rival))
      if game.open_offers().any(it => it.swap.involves(given) and it.swap.involves(wanted)) {
        return none
      }

      _ = party.offer(given, wanted)
    }
    :barrow_swap => {
      if barrow_swaps_left(game.barrow_swaps, mover) == 0 { return none }
      party.swap_with_barrow(given, try dice.choice(game.hand(the_barrow)))
    }
    :skip => {
      wait(125s)
      party.clients[rival].send(Server.trading.move_on(party.id, game.turn))
      return rival
    }
    else => party.pass_until(game.turn + 1)
  }

  mover
}

// Gives the button for an offer or a swap with the barrow something to send.
fn pick_a_swap(tab: BrowserTab, game: Board, edit dice: Rng) {
  wanted = dice.choice(game.hand(the_barrow) + game.hand((game.my_seat + 1) % 3))
    else panic("a rival holds two")
  for object in [game.hand(game.my_seat)[0], wanted] {
    tile = css(".tile", showing: game.objects[object])
    if tab.attribute(tile, "aria-pressed") == "false" { tab.click(tile) }
  }

  expect tab.is_enabled(css(".turn-bar .primary"))
}

// Leaves out only those that pick an object, sort the values or show the rules.
const pressable = ".board-columns button:not(.tile, th *)"

fn click_every_button(tab: BrowserTab) {
  if tab.count(css(pressable)) == 0 { return }
  origin = tab.bounding_box(css("main"))
  for box in tab.bounding_boxes(css(pressable)) {
    (x, y) = (box.x + box.width / 2.0, box.y + box.height / 2.0)
    tab.point_at(css("main"), x - origin.x, y - origin.y)
    click_in_place(tab)
  }
}

test "no button makes a move in the second after a rival's move, of any kind" with test_tabs {
  set_time_limit(5m)
  play_stacked(() => {
    (party, seat) = (stacked_party(), each(0, 1, 2))
    tab = party.tab(seat)
    tab.resize(1280, 3000)
    var dice = random.new(seat)
    while party.board().phase is not :over {
      if party.board().mover == seat { pick_a_swap(tab, party.board(seat), edit dice) }

      // A turn that has run out brings up a button of its own.
      if dice.chance(0.2) { wait(125s) }
      deed = Deed.all[dice.weighted([6.0, 1.0, 3.0, 1.0, 1.0, 1.0, 1.0]) else 0]
      maker = try_deed(party, deed, edit dice) else continue
      after = party.board()
      wait(900ms)
      if maker != seat { click_every_button(tab) }
      wait(3s)
      expect party.board() == after
    }
  })
}
