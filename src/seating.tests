import calls { Edit, Seen }
import tasks
import test_tabs { BrowserTab, css, open_tab }
import url
import server/scenarios { becomes_true }
import ./account { join_by_form, joined }
import ./dealing
import ./hosting { attic, hosted, lobby_of }
import ./main { play }

test "a friend follows the link, makes an account and takes a seat" with scenarios, test_tabs {
  play(() => {
    ann = joined("ann")
    game = hosted(ann)
    host_tab = ann.open_tab("/games/{game.id}")
    host_tab.click("Copy the link")
    expect host_tab.copied()?.ends_with("/join/{game.code}") == true

    tab = open_tab("/join/{game.code}", browser: "phone")
    join_by_form(tab, "bo")
    expect tab.is_visible("Hosted by ann, with 1 player at the table.")
    tab.click("Take a seat")
    expect becomes_true(2s, () => host_tab.texts(css(".guest")) == ["ann", "bo"])
    expect not tab.is_visible("Edit")

    tab.click("Leave")
    expect tab.address() == "/"
    expect becomes_true(2s, () => host_tab.texts(css(".guest")) == ["ann"])
  })
}

test "someone who is removed can't come back with the same code" with scenarios, test_tabs {
  play(() => {
    (ann, bo) = (joined("ann"), joined("bo"))
    (game, tab) = (hosted(ann), bo.open_tab("/"))
    tab.type("Invitation code", game.code.lower_ascii())
    tab.click("Join a game")
    tab.click("Take a seat")

    host_tab = ann.open_tab("/games/{game.id}")
    host_tab.click("Remove bo")
    host_tab.click("Remove")
    expect becomes_true(
      2s,
      () => tab.is_visible("You aren't in that game, or it has been called off."),
    )
    expect bo.send(Server.seating.sit_down(game.code)) fails e and e.kind is :not_found
  })
}

test "a pasted link opens its invitation on this site, until the invitation changes"
    with scenarios, test_tabs {
  play(() => {
    (ann, bo) = (joined("ann"), joined("bo"))
    (game, tab) = (hosted(ann), bo.open_tab("/"))
    link: Text = " https://games.example/join/{game.code}/ "
    enter_code(tab, link)
    expect tab.address() == "/join/{game.code}"
    tab.click("Take a seat")
    expect tab.texts(css(".guest")) == ["ann", "bo"]

    ann.send(Server.hosting.remove_player(game.id, lobby_of(ann, game.id).guests[1].id))
    tab.visit("/")
    enter_code(tab, each(link, "https://games.example/join/"))
    expect tab.address() == "/"
    expect tab.is_visible("No game has that code. Ask your host for the latest one.")
  })
}

type Choice = Int where 0 <= it <= 5
type Invited = waiting | seated | too_late | removed

const sites: List<Text> = [
  "https://games.example",
  "http://127.0.0.1:8081",
  "HTTPS://Join.my-games.example",
  "https://join",
  "games.example",
  "//elsewhere.example",
]

const spaces: List<Text> = ["", "", " ", "   ", "\t", "\u{a0}"]

// A chat app may add the last two.
const endings: List<Text> = ["", "", "/", "/", "?from=chat/group", "/#top"]

test "the link that the host copies does just what its code does, however it's pasted" (
  invited: Invited,
  site: Choice,
  ending: Choice,
  before: Choice,
  after: Choice,
) with scenarios, test_tabs {
  play(() => {
    (ann, bo) = (joined("ann"), joined("bo"))
    game = hosted(ann, [if invited is :seated | :removed { copy bo } else { joined("cy") }])
    host_tab = ann.open_tab("/games/{game.id}")
    host_tab.click("Copy the link")
    link = host_tab.copied() else panic("nothing was copied")
    path = url.parse(link)?.path else panic("that isn't a link")
    match invited {
      :waiting | :seated => {}
      :too_late => ann.send(Server.dealing.deal(Seen.of(game)))
      :removed => ann.send(Server.hosting.remove_player(game.id, game.guests[1].id))
    }

    (by_code, by_link) = (bo.open_tab("/"), bo.open_tab("/", browser: "phone"))
    enter_code(by_code, game.code)
    enter_code(by_link, "{spaces[before]}{sites[site]}{path}{endings[ending]}{spaces[after]}")
    expect by_link.address() == if invited is :removed { "/" } else { "/join/{game.code}" }
    expect outside_the_box(by_link) == outside_the_box(by_code)
  })
}

fn outside_the_box(tab: BrowserTab) -> List<Text> {
  tab.screen().lines().filter(line => not line.starts_with("<Invitation code")).map(it => Text(it))
}

fn enter_code(tab: BrowserTab, typed: Str) {
  tab.type("Invitation code", typed)
  tab.click("Join a game")
}

test "a code that's only dots is refused like any other wrong one" with scenarios, test_tabs {
  play(() => {
    tab = joined("ann").open_tab("/")
    tab.type("Invitation code", "..")
    tab.click("Join a game")
    expect tab.is_visible("No game has that code. Ask your host for the latest one.")
  })
}

type Keystroke = Int where 0 <= it <= 7
type Keystrokes = List<Keystroke> where 1 <= it.size <= 3

test "whatever is typed as a code, a wrong one is refused in words" (keys: Keystrokes)
    with scenarios, test_tabs {
  play(() => {
    tab = joined("ann").open_tab("/")
    tab.type(
      "Invitation code",
      keys.map(key => [".", "/", "\\", "?", "#", "%", "é", "A"][key]).join(""),
    )
    tab.click("Join a game")
    expect tab.is_visible("No game has that code. Ask your host for the latest one.")
  })
}

test "nine friends race for seven seats, and exactly seven get one" with scenarios {
  play(() => {
    ann = joined("ann")
    (game, friends) = (hosted(ann), List.filled_by(9, i => joined("friend{i}")))
    replies = tasks.map_index(9, i => friends[i].post_call(Server.seating.sit_down(game.code)))
    expect replies.count(reply => reply.status() == 200) == 7
    expect replies.count(reply => reply.contains("This table is full.")) == 2
  })
}

test "only the host sets a game up, and the host keeps their one seat" with scenarios {
  play(() => {
    (ann, bo) = (joined("ann"), joined("bo"))
    game = hosted(ann, [copy bo, copy bo, copy ann])
    expect game.guests.size == 2

    unseating_ann = Server.hosting.remove_player(game.id, game.guests[0].id)
    expect bo.send(unseating_ann) fails e and e.message == "Only the host can do that."
    expect bo.send(Server.hosting.call_off(game.id)) fails e and e.kind is :forbidden
    expect bo.send(Server.hosting.update(game.id, Edit.of(attic, attic))) fails e
      and e.kind is :forbidden
    expect ann.send(unseating_ann) fails e and e.kind is :forbidden
    expect ann.send(Server.seating.leave(game.id)) fails e and e.kind is :forbidden
  })
}
