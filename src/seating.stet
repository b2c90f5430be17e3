// Taking a seat in someone's game, and giving it up.
import calls
import server/backend { User }
import ./access
import ./invite_code
import ./lobby { player_name }
import ./state { Game, State }

// `game_id` is only given to someone who has a seat. `refusal` says why they can't take one.
pub data Invitation {
  code: Text,
  title: Text,
  host: Text,
  player_count: Int,
  game_id: Text?,
  refusal: Text?,
}

export query invitation(user: User, db: State, code: Text) -> Invitation {
  (id, game) = access.invited_game(db, code)
  Invitation {
    code: game.code,
    title: game.title,
    host: player_name(db, game, game.host_id),
    player_count: game.players.size,
    game_id: if access.is_player(user, game) { id } else { none },
    refusal: access.seat_refusal(db, id, game),
  }
}

// Returns the game's id.
export mutation sit_down(user: User, edit db: State, code: Text) -> Text {
  // It takes the game's invitation to get a seat.
  claim if succeeds {
    (old db).games.row(result)?.code == invite_code.tidy(code)
      and db.games.row(result)?.players.has(user.id) == true
  }

  var (id, game) = access.invited_game(db, code)
  if access.is_player(user, game) { return id }
  if access.seat_refusal(db, id, game) is some(reason) { fail calls.forbidden(reason) }
  game.players.push(user.id)
  db.games.put(id, game)
  id
}

export mutation leave(user: User, edit db: State, id: Text) {
  var game = access.undealt_game(db, user, id)
  unseat(edit game, user.id)
  db.games.put(id, game)
}

pub fn unseat(edit game: Game, player_id: Str) {
  // The host keeps their seat, and nobody ends up with two.
  claim game.players.has(game.host_id) == (old game).players.has(game.host_id)
  claim if (old game).players.all_distinct(it => it) { game.players.all_distinct(it => it) }

  if player_id == game.host_id {
    fail calls.forbidden("The host can't leave, but can call the game off.")
  }

  game.players.retain(other => other != player_id)
}
