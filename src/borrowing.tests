// Borrowing one of the three lists, on the forms for a new game and for editing one.
import test_tabs { BrowserTab }
import server/scenarios
import ../share/setup { Setup }
import ./account { joined }
import ./hosting { attic }
import ./main { play }

with scenarios

const box = "Odds and ends, one on each line"
const question = "Replace your list?"
const own_list = "Sock\nHat\nCat\nMat"

fn expect_borrowed(tab: BrowserTab, first_object: Str) {
  lines = tab.value(box).lines().map(line => Text(line))
  expect lines.size == 16 and lines[0] == first_object and not tab.is_visible(question)
}

test "a host is asked before a borrowed list replaces their own" with test_tabs {
  play(() => {
    tab = joined("ann").open_tab("/new")
    tab.type(box, own_list)
    tab.click("The beach")
    expect tab.is_visible(question)
    if each(true, false) { tab.click("Keep mine") } else { tab.press("escape") }
    expect tab.value(box) == own_list and not tab.is_visible(question)

    tab.click("The beach")
    tab.click("Replace it")
    expect_borrowed(tab, "Shell")
    tab.click("The attic")
    expect_borrowed(tab, "Spoon")

    tab.type(box, "{tab.value(box)}\nSock")
    tab.click("The beach")
    expect tab.is_visible(question)
  })
}

test "a host is asked before a saved game's list is replaced" with test_tabs {
  play(() => {
    ann = joined("ann")
    id = ann.send(Server.hosting.create(Setup { ..attic, objects: own_list }))
    tab = ann.open_tab("/games/{id}/edit")
    tab.click("The beach")
    expect tab.is_visible(question)
    tab.click("Keep mine")
    expect tab.value(box) == own_list

    tab.click("The beach")
    tab.click("Replace it")
    tab.click("Save")
    tab.click("Edit")
    tab.click("The attic")
    expect_borrowed(tab, "Spoon")
  })
}

test "spaces and blank lines don't make a list the host's own, but a new order does"
    with test_tabs {
  play(() => {
    tab = joined("ann").open_tab("/new")
    tab.click("The attic")
    tab.type(box, tab.value(box).replace("Spoon\n", " Spoon \n\n"))
    tab.click("The beach")
    expect_borrowed(tab, "Shell")

    tab.type(box, tab.value(box).replace("Shell\nBucket", "Bucket\nShell"))
    tab.click("The attic")
    expect tab.is_visible(question)
  })
}

table Lender | label: Str {
  attic      | "The attic"
  beach      | "The beach"
  wizard     | "A wizard's sale"
}

type Word = sock | spoon | shell

// What a host can do to the box. A number is a line's place, and wraps around.
type Step =
  | borrow(Lender, agrees: Bool)
  | add(Word)
  | remove(u8)
  | reword(u8)
  | move_to_end(u8)
  | clear

// Each step types the whole box, a key at a time.
type Steps = List<Step> where it.size <= 10

fn edited(take lines: List<Text>, step: Step) -> List<Text> {
  match step {
    :add(word) => lines.push(word.name)
    :clear => return [" ", ""]
    _ if lines.is_empty() => {}
    :remove(at) => _ = lines.remove(Int(at) % lines.size)
    :reword(at) => lines[Int(at) % lines.size].add("s")
    :move_to_end(at) => lines.push(lines.remove(Int(at) % lines.size))
    :borrow(_, _) => {}
  }

  lines
}

test "the box only loses what the host typed if they agree, and they aren't asked otherwise" (
  steps: Steps,
) with test_tabs {
  set_time_limit(2m)
  play(() => {
    tab = joined("ann").open_tab("/new")
    lent = Lender.all.map(lender => {
      tab.click(lender.label)
      tab.value(box)
    })

    for step in steps + [:borrow(:beach, agrees: false)] {
      before = tab.value(box)
      :borrow(lender, agrees) = step else {
        tab.type(box, edited(before.lines().map(line => Text(line)), step).join("\n"))
        continue
      }

      is_own = not before.is_blank() and not lent.has(before)
      tab.click(lender.label)
      expect tab.is_visible(question) == is_own
      if is_own {
        expect tab.value(box) == before
        tab.click(if agrees { "Replace it" } else { "Keep mine" })
      }

      expect tab.value(box) == if is_own and not agrees { before } else { lent[Int(lender)] }
    }
  })
}
