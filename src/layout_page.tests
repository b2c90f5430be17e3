// Where things land on the screen when names are unusual. These run in Chromium.
import test_tabs { css }
import server/scenarios
import ../share/setup { Setup }
import ./account { joined }
import ./hosting { attic, hosted }
import ./main { play }
import ./party { dealt_to }
import ./rematch

with scenarios

test "a verdict's arrow runs from what was given to what was received, in any script"
    with test_tabs {
  play(() => {
    objects = each("כף\nקומקום\nעפיפון\nאופניים", "ملعقة\nدراجة\nمظلة\nمصباح")
    party = dealt_to([joined("Ann"), joined("Bo")], Setup { ..attic, objects })
    party.swap(0, 2)
    [given, received] =
      party.tab(0).bounding_boxes(css(".verdict .named")) else panic("a verdict names two objects")
    expect given.x + given.width < received.x
  })
}

test "a long name doesn't push its gain out of the ledger" with test_tabs {
  play(() => {
    party = dealt_to(
      ["Maria", "Julia"].map(name => joined(name, "del Carmen Fernandez-Lopez de la Torre"))
    )
    party.swap(0, 2)
    expect not party.tab(0).overflows_horizontally(css(".ledger"))
  })
}

test "each screen fits the window, with the longest names that are allowed" with test_tabs {
  set_time_limit(2m)
  play(() => {
    clients = ["Ann", "Bob", "Cyd"].map(name => joined(name, "W".repeat(96)))
    objects = List.filled_by(12, at => "{at.zero_pad(2)}{"W".repeat(38)}").join("\n")
    chosen = Setup { title: "W".repeat(60), objects }
    (lobby, playing, finished) = (
      hosted(clients[0], clients[1..], chosen),
      dealt_to(clients, chosen),
      dealt_to(clients, chosen),
    )
    for party in [playing, finished] { party.swap(0, 2) }
    _ = (playing.offer(0, 4), playing.offer(5, 1))
    for party in [playing, finished] {
      party.pass_until(12)
      party.swap_with_barrow(2, 11)
    }

    finished.pass_to_the_end()
    _ = clients[1].send(Server.rematch.play_again(finished.id))

    tab = clients[0].open_tab("/")
    tab.resize(each(390, 1280), 800)
    for address in [
      "/",
      "/join/{lobby.code}",
      "/games/{lobby.id}",
      "/games/{playing.id}",
      "/games/{finished.id}",
    ] {
      tab.visit(address)
      expect not tab.overflows_horizontally(
        css("html, .card, .offer, .ledger, .turn-bar, .badge, .fanfare, .barrow")
      )
    }
  })
}
