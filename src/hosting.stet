// What a host does before the deal.
import calls { Edit }
import server/backend { After, Tx, User }
import ../share/setup { Setup }
import ./access
import ./collection
import ./game_limit
import ./invite_code
import ./seating
import ./state { Game, State }

// Returns the new game's id. A transaction can't draw random numbers, so the code is drawn first.
export mutation create(_user: User, chosen: Setup) -> After<NewGame, Text> {
  After(NewGame { chosen, code: invite_code.draw() })
}

pub data NewGame { chosen: Setup, code: Text }

pub NewGame is backend.Change {
  fn save(self, user: User, edit db: State, edit tx: Tx) -> Text {
    game_limit.start(edit db, edit tx, Game {
      title: @chosen.title,
      host_id: user.id,
      code: @code,
      pace: @chosen.pace,
      objects: collection.parse(@chosen.objects),
      players: [user.id],
      wants_barrow: @chosen.wants_barrow,
    })
  }
}

fn setup_of(game: Game) -> Setup {
  Setup {
    title: game.title,
    objects: game.objects.join("\n"),
    pace: game.pace,
    wants_barrow: game.wants_barrow,
  }
}

export query current_setup(user: User, db: State, id: Text) -> Setup {
  setup_of(access.game_to_set_up(db, user, id))
}

export mutation update(user: User, edit db: State, id: Text, change: Edit<Setup>) -> Setup {
  game = access.game_to_set_up(db, user, id)
  Setup { title, objects, pace, wants_barrow } = change.over(setup_of(game))
  edited = Game { ..game, title, pace, objects: collection.parse(objects), wants_barrow }
  db.games.put(id, edited)
  setup_of(edited)
}

export mutation call_off(user: User, edit db: State, id: Text) {
  _ = access.game_to_set_up(db, user, id)
  db.games.remove(id)
}

export mutation remove_player(_user: User, id: Text, player_id: Text) -> After<Removal, ()> {
  After(Removal { id, player_id, new_code: invite_code.draw() })
}

pub data Removal { id: Text, player_id: Text, new_code: Text }

pub Removal is backend.Change {
  fn save(self, user: User, edit db: State, edit _tx: Tx) {
    var game = access.game_to_set_up(db, user, @id)
    seating.unseat(edit game, @player_id)
    game.code = @new_code
    db.games.put(@id, game)
  }
}
