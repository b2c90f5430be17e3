test "players who share a name are numbered" {
  var db = State {}
  for (id, name) in [("1", "Sam"), ("2", "Ann"), ("3", "sam")] { db.names.put(id, name) }
  game = Game {
    title: "Attic",
    host_id: "1",
    code: "",
    pace: :live,
    objects: [],
    players: ["3", "2", "1"],
  }

  expect game.players.map(id => player_name(db, game, id)) == ["sam (2)", "Ann", "Sam"]
}
