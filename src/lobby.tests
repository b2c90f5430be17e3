import ./state { numbered_game }

// The names shown for players whose ids are in this order, once they're seated in the opposite one.
fn shown(typed: [Str]) -> List<Text> {
  var db = State {}
  ids = List.filled_by(typed.size, at => Text("{at}"))
  for at, name in typed { db.names.put(ids[at], name) }
  game = Game { ..numbered_game(players: typed.size, objects: 0), players: ids.reversed() }
  ids.map(id => player_name(db, game, id))
}

test "players who share a name are numbered" {
  expect shown(["Sam", "Ann", "sam"]) == ["Sam", "Ann", "sam (2)"]
}

test "a name that looks numbered doesn't clash with one that is" {
  expect shown(["Sam", "Sam", "Sam (2)"]) == ["Sam", "Sam (2)", "Sam (2) (2)"]
  expect shown(["Sam (2)", "Sam", "Sam"]) == ["Sam (2)", "Sam", "Sam (3)"]
}

test "no rival is shown as You" { expect shown(["Ann", "You"]) == ["Ann", "You (2)"] }

test "names that differ only in what can't be seen are numbered" {
  expect shown(["Jo Li", "Jo  Li", "Jo Li\u{200b}"]) == ["Jo Li", "Jo  Li (2)", "Jo Li\u{200b} (3)"]
}

test "a name can't turn the text after it backwards" {
  expect shown(["Sam", "\u{202e}maS"]) == ["Sam", "maS"]
}

table Piece      | typed: Str {
  sam            | "Sam"
  shouted        | "SAM"
  you            | "You"
  second         | " (2)"
  third          | " (3)"
  space          | " "
  no_break_space | "\u{a0}"
  zero_width     | "\u{200b}"
  soft_hyphen    | "\u{ad}"
  backwards      | "\u{202e}"
}

// A name is one of the first three pieces, and then up to two of any kind.
type Stem = Int where 0 <= it <= 2
type Extras = List<Piece> where it.size <= 2
type Company = List<(Stem, Extras)> where it.size <= 8

// How a name that's made of those pieces reads on the screen.
fn as_read(name: Str) -> Text {
  visible = name.replace("\u{200b}", "").replace("\u{ad}", "").replace("\u{a0}", " ")
  visible.lower_ascii().words().list().join(" ")
}

test "whatever players call themselves, no two at a table read alike" (company: Company) {
  typed = company.map(((stem, extras)) => {
    Text("{Piece.all[stem].typed}{extras.map(piece => piece.typed).join("")}")
  })

  names = shown(typed.map(name => name[..]))
  expect not names.any(name => name.contains("\u{202e}"))
  expect Set.of(names.map(name => as_read(name)) + ["you"]).size == names.size + 1
  for at, name in names { expect name.starts_with(typed[at].replace("\u{202e}", "")) }
}
