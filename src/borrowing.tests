// Borrowing one of the three lists, on the forms for a new game and for editing one.
import test_tabs { BrowserTab }
import server/scenarios
import ../share/setup { Setup }
import ./account { joined }
import ./hosting { attic }
import ./main { play }

with scenarios

const box = "Odds and ends, one on each line"
const question = "Replace your list?"
const own_list = "Sock\nHat\nCat\nMat"

fn expect_borrowed(tab: BrowserTab, first_object: Str) {
  lines = tab.value(box).lines().map(line => Text(line))
  expect lines.size == 16 and lines[0] == first_object and not tab.is_visible(question)
}

test "a host is asked before a borrowed list replaces their own" with test_tabs {
  play(() => {
    tab = joined("ann").open_tab("/new")
    tab.type(box, own_list)
    tab.click("The beach")
    expect tab.is_visible(question)
    if each(true, false) { tab.click("Keep mine") } else { tab.press("escape") }
    expect tab.value(box) == own_list and not tab.is_visible(question)

    tab.click("The beach")
    tab.click("Replace it")
    expect_borrowed(tab, "Shell")
    tab.click("The attic")
    expect_borrowed(tab, "Spoon")

    tab.type(box, "{tab.value(box)}\nSock")
    tab.click("The beach")
    expect tab.is_visible(question)
  })
}

test "a host is asked before a saved game's list is replaced" with test_tabs {
  play(() => {
    ann = joined("ann")
    id = ann.send(Server.hosting.create(Setup { ..attic, objects: own_list }))
    tab = ann.open_tab("/games/{id}/edit")
    tab.click("The beach")
    expect tab.is_visible(question)
    tab.click("Keep mine")
    expect tab.value(box) == own_list

    tab.click("The beach")
    tab.click("Replace it")
    tab.click("Save")
    tab.click("Edit")
    tab.click("The attic")
    expect_borrowed(tab, "Spoon")
  })
}
