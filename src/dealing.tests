import calls { Edit }
import server/scenarios
import ./account { joined }
import ./hosting { attic, hosted }
import ./main { play }
import ./seating

test "a deal needs two players, and two objects for each" with scenarios {
  play(() => {
    ann = joined("ann")
    expect ann.send(Server.dealing.deal(Seen.of(hosted(ann)))) fails e
      and e.message == "It takes two to trade. Wait for a friend to join."
    crowded = hosted(ann, ["bo", "cy", "di"].map(name => joined(name)))
    expect ann.send(Server.dealing.deal(Seen.of(crowded))) fails e
      and e.message == "4 players need 8 objects. Edit the game to add 2 more."
  })
}

test "only the host deals, and only to the table that they saw" with scenarios {
  play(() => {
    (ann, bo) = (joined("ann"), joined("bo"))
    game = hosted(ann, [copy bo])
    expect bo.send(Server.dealing.deal(Seen.of(game))) fails e and e.kind is :forbidden
    _ = joined("cy").send(Server.seating.sit_down(game.code))
    expect ann.send(Server.dealing.deal(Seen.of(game))) fails e and e.code == "changed_elsewhere"
  })
}

test "after the deal, nobody joins, leaves, edits or deals again" with scenarios {
  play(() => {
    (ann, bo, cy) = (joined("ann"), joined("bo"), joined("cy"))
    game = hosted(ann, [copy bo])
    ann.send(Server.dealing.deal(Seen.of(game)))
    replies = [
      cy.post_call(Server.seating.sit_down(game.code)),
      bo.post_call(Server.seating.leave(game.id)),
      ann.post_call(Server.hosting.remove_player(game.id, game.guests[1].id)),
      ann.post_call(Server.hosting.update(game.id, Edit.of(attic, attic))),
      ann.post_call(Server.hosting.call_off(game.id)),
      ann.post_call(Server.dealing.deal(Seen.of(game))),
    ]
    for reply in replies { expect reply.contains("This game has already started.") }
  })
}
