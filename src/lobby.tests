// The names shown for players whose ids are in this order, once they're seated in the opposite one.
fn shown(typed: [Str]) -> List<Text> {
  var db = State {}
  ids = List.filled_by(typed.size, at => Text("{at}"))
  for at, name in typed { db.names.put(ids[at], name) }
  game = Game {
    title: "Attic",
    host_id: "0",
    code: "",
    pace: :live,
    objects: [],
    players: ids.reversed(),
  }

  ids.map(id => player_name(db, game, id))
}

test "players who share a name are numbered" {
  expect shown(["Sam", "Ann", "sam"]) == ["Sam", "Ann", "sam (2)"]
}

test "a name that looks numbered doesn't clash with one that is" {
  expect shown(["Sam", "Sam", "Sam (2)"]) == ["Sam", "Sam (2)", "Sam (2) (2)"]
  expect shown(["Sam (2)", "Sam", "Sam"]) == ["Sam (2)", "Sam", "Sam (3)"]
}

test "no rival is shown as You" { expect shown(["Ann", "You"]) == ["Ann", "You (2)"] }

test "names that differ only in what can't be seen are numbered" {
  expect shown(["Jo Li", "Jo  Li", "Jo Li\u{200b}"]) == ["Jo Li", "Jo  Li (2)", "Jo Li\u{200b} (3)"]
}

test "a name can't turn the text after it backwards" {
  expect shown(["Sam", "\u{202e}maS"]) == ["Sam", "maS"]
}
