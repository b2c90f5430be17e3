import test_tabs { css }
import server/scenarios { TestClient, wait }
import ./account { joined }
import ./collection { things }
import ./games
import ./lobby { Lobby }
import ./main { play }

pub const attic = Setup { title: "Attic", objects: "Spoon\nKite\nLamp\nBicycle\nGlobe\nTeapot" }

pub fn with_objects(count: Size) -> Setup { Setup { ..attic, objects: things(count) } }

// Sets up a game, and returns what the host sees once the friends have taken their seats.
pub fn hosted(host: TestClient, friends: [TestClient] = [], chosen: Setup = attic) -> Lobby {
  id = host.send(Server.hosting.create(chosen))
  code = lobby_of(host, id).code
  for friend in friends { _ = friend.send(Server.seating.sit_down(code)) }
  lobby_of(host, id)
}

pub fn lobby_of(player: TestClient, id: Str) -> Lobby {
  :gathering(shown) = player.send(Server.games.show(id)) else panic("it has been dealt")
  shown
}

test "a host types a collection, and is told what's wrong with it" with scenarios, test_tabs {
  play(() => {
    tab = joined("ann").open_tab("/")
    tab.click("Host a game")
    tab.type("Name of the game", "Attic")
    tab.type("Odds and ends, one on each line", "Spoon\nKite\n\nLamp\nGlobe\nkite")
    expect tab.is_visible("5 objects, enough for 2 players.")
    tab.click("Set out the table")
    expect tab.is_visible("“kite” is on the list twice.")

    tab.type("Odds and ends, one on each line", "Spoon\nKite\nLamp\nGlobe")
    tab.click("Set out the table")
    expect tab.texts(css(".heap li")) == ["Spoon", "Kite", "Lamp", "Globe"]
  })
}

test "a host edits a game, and then calls it off" with scenarios, test_tabs {
  play(() => {
    ann = joined("ann")
    tab = ann.open_tab("/games/{ann.send(Server.hosting.create(attic))}")
    tab.click("Edit")
    tab.click(each("The attic", "The beach", "A wizard's sale"))
    tab.click("Replace it")
    tab.type("Pace", "relaxed")
    tab.click("Save")
    expect tab.count(css(".heap li")) == 16 and tab.is_visible("Now and then, a day a turn")

    tab.click("Edit")
    tab.click("Call off the game")
    tab.click("Call it off")
    expect tab.is_visible("No games yet. Host one, or join a friend's.")
  })
}

test "a game is made once, whatever the network does" with scenarios, test_tabs {
  play(() => {
    ann = joined("ann")
    tab = ann.open_tab("/new")
    tab.type("Name of the game", "Attic")
    tab.click("The attic")
    tab.set_network(each(:lost_request(1), :lost_reply(1), :repeat(5s)))
    tab.click("Set out the table")
    wait(45s)
    expect ann.send(Server.games.mine()).size == 1
  })
}

test "an edit from a screen that's out of date is refused" with scenarios {
  play(() => {
    ann = joined("ann")
    id = ann.send(Server.hosting.create(attic))
    _ = ann.send(Server.hosting.update(id, Edit.of(attic, Setup { ..attic, title: "Loft" })))
    stale = Edit.of(attic, Setup { ..attic, pace: :relaxed })
    expect ann.send(Server.hosting.update(id, stale)) fails e and e.code == "changed_elsewhere"
  })
}
