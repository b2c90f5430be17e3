// Where things land on the screen when names are unusual. These run in Chromium.
import test_tabs { css }
import server/scenarios
import ../share/setup { Setup }
import ./account { joined }
import ./hosting { attic }
import ./main { play }
import ./party { dealt_to }

with scenarios

test "a verdict's arrow runs from what was given to what was received, in any script"
    with test_tabs {
  play(() => {
    objects = each("כף\nקומקום\nעפיפון\nאופניים", "ملعقة\nدراجة\nمظلة\nمصباح")
    party = dealt_to([joined("Ann"), joined("Bo")], Setup { ..attic, objects })
    party.swap(0, 2)
    [given, received] =
      party.tab(0).bounding_boxes(css(".verdict .named")) else panic("a verdict names two objects")
    expect given.x + given.width < received.x
  })
}

test "a long name doesn't push its gain out of the ledger" with test_tabs {
  play(() => {
    party = dealt_to(
      ["Maria", "Julia"].map(name => joined(name, "del Carmen Fernandez-Lopez de la Torre"))
    )
    party.swap(0, 2)
    expect not party.tab(0).overflows_horizontally(css(".ledger"))
  })
}
