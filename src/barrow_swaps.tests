// Swapping with the barrow, in the deal that stacked_deal.tests describes.
import tasks
import server/scenarios { checkpoint, kill, start, wait }
import ../share/terms { barrow_swaps_left, the_barrow }
import ./main { play_stacked }
import ./party { Party }
import ./stacked_deal { bicycle, candle, globe, kite, lamp, spoon, stacked_party, teapot, umbrella }
import ./trading

with scenarios

const ann = 0
const bo = 1
const cy = 2

fn swaps_left(party: Party) -> List<Int> {
  [ann, bo, cy].map(seat => barrow_swaps_left(party.board(cy).barrow_swaps, seat))
}

// Returns the refusal, once it has seen that nothing changed.
fn refusal(party: Party, seat: Size, given: Size, taken: Size) -> Text {
  before = party.board()
  party.clients[seat].send(
    Server.trading.swap_with_barrow(party.id, before.turn, given, taken)
  ) catch e {
    expect party.board() == before
    return e.message
  }

  "It was made."
}

test "a swap with the barrow is made at once, gets its verdict and uses the turn" {
  play_stacked(() => {
    party = stacked_party()
    party.pass_until(6)
    (taken, left, verdict) = each((globe, lamp, "better"), (lamp, globe, "equal"))
    party.swap_with_barrow(spoon, taken)
    shown = party.board()
    expect shown.barrow_swaps.map(made => made.verdict.name) == [verdict]
    expect shown.hand(ann) == [kite, taken] and shown.hand(the_barrow) == [spoon, left]
    expect swaps_left(party) == [2, 3, 3] and shown.mover == bo

    wanted = each(spoon, left)
    party.swap_with_barrow(bicycle, wanted)
    expect party.board().holders[wanted] == bo
  })
}

test "the offers for or of what was given lapse, and stay lapsed when it's taken back" {
  play_stacked(() => {
    party = stacked_party()
    party.pass_until(3)
    _ = (party.offer(spoon, teapot), party.offer(bicycle, spoon), party.offer(candle, kite))
    party.swap_with_barrow(spoon, globe)
    expect party.board().offers.map(offer => offer.status) == [:lapsed, :lapsed, :open]

    party.pass_until(9)
    party.swap_with_barrow(globe, spoon)
    expect party.board().hand(ann) == [spoon, kite]
    expect party.board().offers.map(offer => offer.status) == [:lapsed, :lapsed, :open]
  })
}

test "a repeated swap counts once, and a fourth is refused, even after a restart" {
  play_stacked(() => {
    party = stacked_party()
    party.pass_until(6)
    swapping = Server.trading.swap_with_barrow(party.id, 6, spoon, globe)
    same_call = party.clients[ann].with_header("Idempotency-Key", "her-first-swap")
    for _ in 0..2 { same_call.send(swapping) }
    expect party.clients[ann].send(swapping) fails e and e.message == "That turn is already over."
    expect swaps_left(party) == [2, 3, 3]

    for (turn, given, taken) in [(9, globe, lamp), (12, lamp, spoon)] {
      party.pass_until(turn)
      party.swap_with_barrow(given, taken)
    }

    party.pass_until(15)
    expect refusal(party, ann, spoon, globe) == "You've used your three swaps with the barrow."
    kill()
    start([])
    expect refusal(party, ann, spoon, globe) == "You've used your three swaps with the barrow."
    expect party.board().is_my_turn() and swaps_left(party) == [0, 3, 3]
    _ = party.offer(spoon, bicycle)
  })
}

test "of several swaps that are sent at once for a player's third, one is made" {
  play_stacked(() => {
    party = stacked_party()
    for (turn, given, taken) in [(6, spoon, globe), (9, globe, spoon)] {
      party.pass_until(turn)
      party.swap_with_barrow(given, taken)
    }

    party.pass_until(12)
    statuses = tasks.map(
      [(12, spoon, globe), (12, kite, lamp), (15, kite, globe)],
      ((turn, given, taken)) => {
        party.clients[ann].post_call(Server.trading.swap_with_barrow(party.id, turn, given, taken))
          .status()
      },
    )
    expect statuses.sorted() == [200, 400, 400]
    expect swaps_left(party) == [0, 3, 3] and party.board().turn == 13
  })
}

test "a swap that the rules don't allow is refused, and changes nothing" {
  play_stacked(() => {
    party = stacked_party()
    not_on_barrow = "Swap one of your own objects for one that's on the barrow."
    party.pass_until(3)
    expect refusal(party, ann, spoon, globe) == not_on_barrow

    party.pass_until(6)
    expect refusal(party, bo, bicycle, globe) == "It isn't your turn."
    expect refusal(party, ann, bicycle, globe) == "One of those objects has just changed hands."
    expect refusal(party, ann, lamp, globe) == not_on_barrow
    for held in [kite, bicycle] { expect refusal(party, ann, spoon, held) == not_on_barrow }

    // These are due next, due last, sitting out and not there at all.
    for object in [8, 11, 12, 99] {
      expect refusal(party, ann, spoon, object) == not_on_barrow
      expect refusal(party, ann, object, globe) == not_on_barrow
    }

    _ = party.offer(kite, umbrella)
    party.pass_to_the_end()
    expect party.board().phase is :last_call
    expect refusal(party, ann, spoon, globe) == "That turn is already over."
  })
}

test "the next player gets their full time" {
  play_stacked(() => {
    party = stacked_party()
    party.pass_until(6)
    wait(110s)
    party.swap_with_barrow(spoon, globe)
    wait(115s)
    expect party.clients[cy].send(Server.trading.move_on(party.id, 7)) fails e
      and e.message == "Their time isn't up yet."
  })
}

test "a swap on the last turn ends the game if it leaves no offer open, and mails nobody then" {
  play_stacked(() => {
    since = checkpoint()
    party = stacked_party(:relaxed)
    party.pass_until(16)
    _ = party.offer(bicycle, teapot)
    given = each(teapot, candle)
    party.swap_with_barrow(given, globe)
    wait(20s)
    mails = since.outgoing_calls("MAIL").filter(sent => sent.body.contains("/games/{party.id}"))
    if given == teapot {
      expect party.board().phase is :over and party.board().offers[0].status is :lapsed
      expect mails.size == 18
    } else {
      expect party.board().phase is :last_call and mails.size == 19
      expect since.outgoing_calls("MAIL Cy@example.com").last()?.header("subject")
        == "It's the last call in “Attic”"
    }
  })
}
