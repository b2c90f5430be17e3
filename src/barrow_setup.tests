// Choosing a barrow, before the deal.
import calls { Edit, Seen }
import test_tabs { BrowserTab, css }
import server/scenarios { wait }
import ../share/setup { Setup }
import ./account { joined }
import ./dealing
import ./hosting { attic, hosted, lobby_of, with_objects }
import ./main { play }
import ./party { dealt_to }
import ./rematch
import ./seating

with scenarios

const box = "Bring in spare objects on a barrow"

fn lobby_says(tab: BrowserTab, words: Str) -> Bool { tab.has_text(css(".deal-plan"), words) }

test "the box is ticked for a new game, and the host can change it" with test_tabs {
  play(() => {
    tab = joined("Ann").open_tab("/new")
    expect tab.is_checked(box)
    tab.type("Name of the game", "Attic")
    tab.click("The attic")
    tab.click(box)
    tab.click("Set out the table")
    expect lobby_says(tab, "There's no barrow, so any others sit the game out.")

    tab.click("Edit")
    expect not tab.is_checked(box)
    tab.click(box)
    tab.click("Save")
    expect lobby_says(tab, "the barrow would get 6 objects.")
  })
}

test "the lobby tells a guest what the barrow would get, as players join" with test_tabs {
  play(() => {
    (count, with_two, with_three) = each(
      (16, "would get 6 objects.", "would get 6 objects."),
      (9, "would get 5 objects.", "would get 3 objects."),
      (6, "would get 2 objects.", "none are spare, so there's no barrow."),
      (5, "would get 1 object.", "none are spare, so there's no barrow."),
    )
    bo = joined("Bo")
    game = hosted(joined("Ann"), [copy bo], with_objects(count))
    tab = bo.open_tab("/games/{game.id}")
    expect lobby_says(tab, with_two)
    _ = joined("Cy").send(Server.seating.sit_down(game.code))
    wait(2s)
    expect lobby_says(tab, with_three)
  })
}

test "the host can't deal from a screen that had the other choice" {
  play(() => {
    ann = joined("Ann")
    game = hosted(ann, [joined("Bo")])
    unticking = Edit.of(attic, Setup { ..attic, wants_barrow: false })
    _ = ann.send(Server.hosting.update(game.id, unticking))
    expect ann.send(Server.dealing.deal(Seen.of(game))) fails e and e.code == "changed_elsewhere"
  })
}

test "a rematch begins with the finished game's choice, and all of its objects" {
  play(() => {
    wants_barrow = each(true, false)
    party = dealt_to([joined("Ann"), joined("Bo")], Setup { ..with_objects(16), wants_barrow })
    party.pass_to_the_end()
    next = lobby_of(party.clients[1], party.clients[1].send(Server.rematch.play_again(party.id)))
    expect next.wants_barrow == wants_barrow and next.objects.size == 16
  })
}
