// The headings in the list of values, when names are long or alike. These run in Chromium.
import test_tabs { BrowserTab, css }
import server/scenarios { becomes_true }
import ./account { joined_as }
import ./hosting { with_objects }
import ./main { play }
import ./party { dealt_to }

with scenarios

// No test can ask whether sideways text is cut short, so this asks whether there's room for it. The
// letters in these names are at least this large on average, in square pixels.
const letter_area = 5.5 * 18.0

// `section` matches the name on each stall or standing.
fn expect_clear_headings(tab: BrowserTab, rivals: [Text], section: Str) {
  for name in rivals {
    shape = tab.attribute(css("th button", text: name), "data-shape") else panic("it has no shape")
    expect tab.texts(css("{section}[data-shape='{shape}']")) == [copy name]
  }

  for width in [390, 1280] {
    tab.resize(width, 800)
    expect not tab.overflows_horizontally(css("html, th, th span"))
    pinned = tab.bounding_box(css("th:first-child"))
    room = tab.bounding_box(css(".pin-first")).width - pinned.width
    for name in rivals {
      heading = tab.bounding_box(css("th span", text: name))
      expect heading.width * heading.height >= F64(name.char_count()) * letter_area
      expect heading.width <= room
    }
  }
}

// Deals a game to Ann and these rivals, and looks at her board and her results.
fn check_headings(rivals: [Text]) {
  ann = joined_as("Ann", "ann")
  others = List.filled_by(rivals.size, at => joined_as(rivals[at], "rival{at}"))
  party = dealt_to([copy ann] + others, with_objects(16))
  shown_names = party.names().filter(name => name != "Ann")
  tab = ann.open_tab("/games/{party.id}")
  expect_clear_headings(tab, shown_names, ".stall h2")

  party.pass_to_the_end()
  expect becomes_true(2s, () => tab.count(css(".standings")) == 1)
  expect_clear_headings(tab, shown_names, ".standings h2")
}

test "rivals with the same long name get headings of their own" with test_tabs {
  play(() => check_headings([
    "Bo",
    "Christopher Williamson",
    "Christopher Williamson",
    "Christopher Williams",
  ]))
}

// Names of `size` letters, which differ only at `place`.
fn alike_names(count: Size, size: Size, place: Size, letter: Str) -> List<Text> {
  List.filled_by(count, at => {
    "{letter.repeat(place)}{"abcdegh"[at..at + 1]}{letter.repeat(size - place - 1)}"
  })
}

test "so do seven whose names have 100 letters, and differ only in the 50th" with test_tabs {
  play(() => check_headings(alike_names(7, 100, 49, "n")))
}

type RivalCount = Int where 1 <= it <= 7
type NameSize = Int where 1 <= it <= 100

table Script    | letter: Str {
  narrow        | "n"
  wide          | "W"
  right_to_left | "ש"
}

test "every heading says whose it is, for any number of players and any length of name" (
  count: RivalCount,
  size: NameSize,
  place: u8,
  script: Script,
) with test_tabs {
  set_time_limit(3m)
  play(() => check_headings(alike_names(count, size, Int(place) % size, script.letter)))
}
