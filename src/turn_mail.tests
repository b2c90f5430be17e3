import tasks
import test_tabs
import server/scenarios {
  Behavior, Checkpoint, OutgoingCall, PeerResponse, becomes_true, checkpoint, kill, power_loss,
  set_peer, set_peer_behavior, start, wait,
}
import ../share/setup { Pace, Setup, Title }
import ./account { signed_in }
import ./hosting { attic }
import ./main { play, play_stacked }
import ./party { Party, dealt_to, three_friends }
import ./people
import ./trading
import ./hunches

// Deals a game to three, and returns a checkpoint from just before that.
fn slow_party(pace: Pace = :relaxed, title: Title = "Attic") -> (Party, Checkpoint) {
  clients = three_friends()
  since = checkpoint()
  (dealt_to(clients, Setup { ..attic, pace, title }), since)
}

// Gives any mail time to arrive, and returns how many each seat has had. Nobody else has had one.
fn mail_counts(party: Party, since: Checkpoint) -> List<Int> {
  wait(20s)
  counts = party.names().map(name => Int(since.outgoing_calls("MAIL {name}@example.com").size))
  expect since.outgoing_calls("MAIL").size == counts.sum()
  counts
}

fn newest(since: Checkpoint) -> OutgoingCall {
  copy since.outgoing_calls("MAIL").last() else panic("nothing was mailed")
}

test "a player is mailed once when the deal, a pass or a skip begins their turn"
    with scenarios, test_tabs {
  play(() => {
    (party, since) = slow_party()
    expect mail_counts(party, since) == [1, 0, 0]

    (first, passing) = (
      party.clients[0].with_header("Idempotency-Key", "her-first-pass"),
      Server.trading.pass(party.id, 0),
    )
    first.send(passing)
    expect mail_counts(party, since) == [1, 1, 0]

    first.send(passing)
    expect party.clients[0].send(passing) fails e and e.message == "That turn is already over."
    expect party.clients[2].send(Server.trading.pass(party.id, 1)) fails e
      and e.message == "It isn't your turn."
    wait(24h)
    expect mail_counts(party, since) == [1, 1, 0]

    party.clients[2].send(Server.trading.move_on(party.id, 1))
    expect mail_counts(party, since) == [1, 1, 1]
    for seat, sent in since.outgoing_calls("MAIL") {
      expect sent.header("subject") == "It's your turn in “Attic”"
      link = sent.body.trim().lines().last() else panic("it's empty")
      path = link.strip_prefix("https://app.example") else panic("it leads elsewhere")
      expect party.clients[seat].open_tab(path).is_visible("Attic") and path == "/games/{party.id}"
    }
  })
}

test "the last call is one mail, to whoever has offers to answer, and a quick game has none"
    with scenarios {
  play(() => {
    pace = each(Pace.relaxed, Pace.live)
    (party, since) = slow_party(pace)
    party.pass_until(15)
    turns = [party.offer(0, 4), party.offer(2, 5)]
    party.pass_to_the_end()
    expected: List<Int> = if pace is :relaxed { [6, 6, 7] } else { [0, 0, 0] }
    expect mail_counts(party, since) == expected

    for turn in turns { party.clients[2].send(Server.trading.refuse(party.id, turn)) }
    expect party.board().phase is :over
    expect mail_counts(party, since) == expected
  })
}

test "a turn that's taken as it's skipped mails the next player once" with scenarios {
  play(() => {
    (party, since) = slow_party()
    wait(24h)
    moves = [
      party.clients[0].new_call(Server.trading.pass(party.id, 0)),
      party.clients[1].new_call(Server.trading.move_on(party.id, 0)),
      party.clients[2].new_call(Server.trading.move_on(party.id, 0)),
    ]
    expect tasks.map_index(3, at => moves[at].send().status()).count(status => status == 200) == 1
    expect mail_counts(party, since) == [1, 1, 0]
  })
}

test "a mail has the game's name, the deadline and a link, and nothing else" with scenarios {
  play(() => {
    (party, since) = slow_party()
    party.clients[1].send(Server.hunches.note(party.id, 0, :treasure))
    party.swap(0, 2)
    wait(20s)
    expect newest(since).body.lines() == [
      "It's your turn in “Attic”.",
      "",
      "You have a day, until 09:00 UTC on Tuesday 2 March, to take your turn.",
      "",
      "https://app.example/games/{party.id}",
    ]

    _ = party.offer(0, 4)
    party.pass_until(17)
    wait(25h)
    party.clients[0].send(Server.trading.move_on(party.id, 17))
    wait(20s)
    expect newest(since).header("subject") == "It's the last call in “Attic”"
    expect newest(since).body.lines() == [
      "It's the last call in “Attic”.",
      "",
      "You have a day, until 10:00 UTC on Wednesday 3 March, to answer the offers that were made to you.",
      "",
      "https://app.example/games/{party.id}",
    ]

    for name in party.names() {
      address: Text = "{name}@example.com"
      expect since.places_reached(address) == [:mail(address)]
    }
  })
}

test "a move goes through while mail is down or isn't set up, and its mail follows"
    with scenarios, test_tabs {
  set_time_limit(2m)
  play(() => {
    (party, since) = slow_party()
    expect mail_counts(party, since) == [1, 0, 0]
    if each(true, false) {
      set_peer("smtp", each(:down, :stall))
    } else {
      kill()
      start([each("MAIL_FROM=", "SITE_URL=")])
    }

    party.pass_until(1)
    expect party.board(1).is_my_turn() and party.tab(1).is_visible("Pass")
    wait(1h)

    power_loss()
    set_peer("smtp", :ok)
    mended = checkpoint()
    start(["MAIL_FROM=app@example.com", "SITE_URL=https://app.example"])
    wait(15m)
    expect mail_counts(party, mended) == [0, 1, 0]
  })
}

test "a mail that's held up for the whole of its day isn't sent" with scenarios {
  play(() => {
    (party, _) = slow_party()
    wait(20s)
    set_peer("smtp", :down)
    party.pass_until(1)
    wait(24h)
    party.clients[0].send(Server.trading.move_on(party.id, 1))
    mended = checkpoint()
    set_peer("smtp", :ok)
    wait(30m)
    expect mail_counts(party, mended) == [0, 0, 1]
  })
}

test "a mail that the relay refuses comes once it's put right" with scenarios {
  play(() => {
    clients = three_friends()
    set_peer("smtp", :status(each(550, 552)))
    party = dealt_to(clients, Setup { ..attic, pace: :relaxed })
    wait(30m)
    if each(false, true) { start([]) }
    wait(30m)

    mended = checkpoint()
    set_peer("smtp", :ok)
    wait(14m)
    expect mail_counts(party, mended) == [1, 0, 0]
    wait(24h)
    expect mail_counts(party, mended) == [1, 0, 0]
  })
}

fn answer_for_ann(response: PeerResponse) {
  set_peer_behavior("smtp", Behavior { response, path: "Ann@example.com" })
}

test "a mail that's always refused holds up no other, and is tried for just its day"
    with scenarios {
  play_stacked(() => {
    clients = three_friends()
    answer_for_ann(:status(550))
    since = checkpoint()
    party = dealt_to(clients, Setup { ..attic, pace: :relaxed })
    wait(10m)
    party.pass_until(1)
    expect mail_counts(party, since) == [0, 1, 0]

    wait(23h + 34m)
    last_quarter = checkpoint()
    wait(15m + 40s)
    expect not last_quarter.outgoing_calls("RCPT Ann@example.com").is_empty()
    day_after = checkpoint()
    wait(24h)
    expect day_after.outgoing_calls("").is_empty()
  })
}

// Ann has more mails than a queue usually tries at once. Bo's turn begins as they're first refused,
// or once they've been refused for a while.
test "whatever the relay answers, each mail is tried until it's taken, and holds up no other"
    with scenarios {
  set_time_limit(3m)
  play_stacked(() => {
    clients = three_friends()
    answer_for_ann(:status(each(400, 500) + each(0..60)))
    since = checkpoint()
    parties = List.filled_by(12, _ => dealt_to(clients, Setup { ..attic, pace: :relaxed }))
    for passed, party in parties[..3] {
      party.pass_until(1)
      expect mail_counts(party, since) == [0, passed + 1, 0]
      wait(10m)
    }

    answer_for_ann(:ok)
    wait(14m)
    expect mail_counts(parties[0], since) == [12, 3, 0]
  })
}

test "a player whose account has been disabled isn't mailed" with scenarios {
  play(() => {
    ((party, since), admin) = (slow_party(), signed_in("admin"))
    leaver = admin.send(Server.people.list()).first_where(it => it.name == party.names()[1])
      else panic("they have no account")
    admin.send(Server.people.set_disabled(leaver.id, true))
    party.pass_until(1)
    expect mail_counts(party, since) == [1, 0, 0]
  })
}

test "a line break in a game's name neither stops its mail nor adds a header" with scenarios {
  play(() => {
    (party, since) = slow_party(title: "Attic\nBcc: mal@example.com")
    expect mail_counts(party, since) == [1, 0, 0]
    expect newest(since).header("subject") == "It's your turn in “Attic Bcc: mal@example.com”"
  })
}

test "any name for a game makes a mail that can be sent" (title: Title, is_last_call: Bool) {
  notice = Notice { player_id: "0", game_id: "game", title, is_last_call, began: Moment.epoch() }
  (subject, text) = wording(notice, "https://app.example")
  address = smtp.Address.parse("ann@example.com") else panic("that's an address")
  mailbox = smtp.Mailbox { name: "", address }
  smtp.Mail { sender: mailbox, to: [mailbox], subject, text }.validate()
  expect text.lines().size == 5
}
