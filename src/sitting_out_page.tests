// The section of objects that sit the game out, in the deal that stacked_deal.tests describes.
import test_tabs { BrowserTab, css }
import server/scenarios { wait }
import ../share/setup { Setup }
import ./account { joined }
import ./hosting { with_objects }
import ./main { play, play_stacked }
import ./party { dealt_to, party_of_three }
import ./stacked_deal { bicycle, globe, object_names, spoon, stacked_party }
import ./trading

with scenarios

const nine_objects = Setup {
  title: "Attic",
  objects: "Spoon\nKite\nBicycle\nUmbrella\nTeapot\nCandle\nLamp\ndrum\nGlobe",
  wants_barrow: false,
}

fn is_open(tab: BrowserTab) -> Bool { tab.attribute(css(".sitting-out"), "open") is not none }
fn listed(tab: BrowserTab) -> List<Text> { tab.texts(css(".sitting-out li")) }

test "each player can unfold the objects that sit out, and the rematch has them back"
    with test_tabs {
  play_stacked(() => {
    party = party_of_three(nine_objects)
    for turn in [0, 18] {
      party.pass_until(turn)
      for seat in 0..3 {
        tab = party.tab(seat)
        expect not is_open(tab) and not tab.is_visible("drum")
        tab.click("Sitting this game out (3)")
        expect tab.is_visible("drum") and listed(tab) == ["drum", "Globe", "Lamp"]
        expect tab.attribute(css(".sitting-out li:first-child .picture"), "data-picture") == "🥁"
        expect tab.count(css(".value-list + .sitting-out")) == 1
        expect tab.count(css(".value-list .named")) == 6
        tab.close()
      }
    }

    results = party.tab(0)
    results.click("Play again")
    expect results.count(css(".heap li")) == 9
  })
}

test "the section stays as each player left it, and nothing in it can be picked" with test_tabs {
  play_stacked(() => {
    party = party_of_three(nine_objects)
    (bos, cys) = (party.tab(1), party.tab(2))
    bos.click("Sitting this game out (3)")
    offered = party.offer(spoon, bicycle)
    wait(2s)
    expect bos.count(css(".turn-bar.my-turn")) == 1 and is_open(bos) and not is_open(cys)
    bos.click(css(".sitting-out .named", text: "Globe"))
    expect bos.count(css("[aria-pressed=true], .sitting-out :is(button, select, .value)")) == 0

    party.clients[1].send(Server.trading.refuse(party.id, offered))
    party.pass_to_the_end()
    wait(2s)
    expect [bos, cys].all(tab => tab.count(css(".standings")) == 1)
    expect is_open(bos) and not is_open(cys)

    stranger = joined("mal").open_tab("/games/{party.id}")
    expect stranger.is_visible("You aren't in that game, or it has been called off.")
    expect not stranger.received_text().contains("drum")
  })
}

test "the keyboard opens the section and shuts it" with test_tabs {
  play_stacked(() => {
    (tab, key) = (party_of_three(nine_objects).tab(0), each("enter", "space"))
    tab.press_in("Sitting this game out (3)", key)
    expect is_open(tab)
    tab.press(key)
    expect not is_open(tab)
  })
}

test "until the barrow's last object arrives, the section doesn't give away what's to come"
    with test_tabs {
  play_stacked(() => {
    party = stacked_party()
    tab = party.tab(0)
    tab.click("Sitting this game out (4)")
    for (turn, in_play) in [(0, 6), (6, 8), (11, 10)] {
      party.pass_until(turn)
      wait(2s)
      expect tab.is_visible(
        "They'll be named once the barrow's last object has arrived. Until then, that would give away what's to come."
      )
      expect object_names.words()
        .list()[in_play..]
        .all(name => not tab.received_text().contains(name))
    }

    party.pass_until(12)
    wait(2s)
    expect is_open(tab) and listed(tab) == ["Crown", "Feather", "Magnet", "Mirror"]
    expect tab.count(css(".sitting-out p")) == 0
  })
}

test "an object that's left on the barrow isn't listed" with test_tabs {
  play_stacked(() => {
    party = stacked_party()
    party.pass_until(15)
    tab = party.tab(0)
    expect tab.texts(css(".barrow .tile-name"))
      == ["Globe", "Lamp", "Drum", "Radio", "Anchor", "Cactus"]
    tab.click("Sitting this game out (4)")
    expect listed(tab) == ["Crown", "Feather", "Magnet", "Mirror"]

    party.swap_with_barrow(spoon, globe)
    party.pass_to_the_end()
    wait(2s)
    expect tab.count(css(".standings")) == 1 and tab.is_visible("Sitting this game out (4)")
    expect listed(tab) == ["Crown", "Feather", "Magnet", "Mirror"]
  })
}

test "if the deal left nothing out, there's no section" with test_tabs {
  play(() => {
    party = party_of_three(with_objects(each(6, 12)))
    for turn in [0, 12, 18] {
      party.pass_until(turn)
      tab = party.tab(0)
      expect tab.count(css(".value-list")) == 1 and tab.count(css(".sitting-out")) == 0
    }
  })
}

test "36 of the longest names fit a phone" with test_tabs {
  set_time_limit(2m)
  play(() => {
    objects =
      List.filled_by(40, at => "{"W".repeat(38)}{Char(u8(97 + at / 8))}{Char(u8(97 + at % 8))}")
    party =
      dealt_to([joined("Ann"), joined("Bo")], Setup { ..nine_objects, objects: objects.join("\n") })
    party.pass_until(each(0, 12))
    tab = party.tab(0)
    tab.resize(390, 800)
    tab.click("Sitting this game out (36)")
    boxes = tab.bounding_boxes(css(".sitting-out li"))
    expect boxes.size == 36 and boxes.all(box => box.x >= 0.0 and box.x + box.width <= 390.0)
    expect not tab.overflows_horizontally(css("html, .sitting-out, .sitting-out li"))
  })
}
