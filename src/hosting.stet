// What a host does before the deal.
import calls { Edit }
import server/backend { Tx, User }
import ../share/setup { Setup }
import ./access
import ./collection
import ./state { Game, State }

// Returns the new game's id.
export mutation create(user: User, edit db: State, edit tx: Tx, chosen: Setup) -> Text {
  id = tx.new_id()
  db.games.insert(id, Game {
    title: chosen.title,
    host_id: user.id,
    pace: chosen.pace,
    objects: collection.parse(chosen.objects),
    players: [user.id],
  })

  id
}

fn setup_of(game: Game) -> Setup {
  Setup { title: game.title, objects: game.objects.join("\n"), pace: game.pace }
}

export query current_setup(user: User, db: State, id: Text) -> Setup {
  setup_of(access.game_to_set_up(db, user, id))
}

export mutation update(user: User, edit db: State, id: Text, change: Edit<Setup>) -> Setup {
  game = access.game_to_set_up(db, user, id)
  Setup { title, objects, pace } = change.over(setup_of(game))
  edited = Game { ..game, title, pace, objects: collection.parse(objects) }
  db.games.put(id, edited)
  setup_of(edited)
}

export mutation call_off(user: User, edit db: State, id: Text) {
  _ = access.game_to_set_up(db, user, id)
  db.games.remove(id)
}
