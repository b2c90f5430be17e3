// Who may see and do what. Queries and mutations get their rows from these functions, and don't
// test the user themselves.
import calls
import server/backend { User }
import ./state { Game, State }

// The games in which the user has a seat, with their ids, newest first.
pub fn own_games(db: State, user: User) -> List<(Text, Game)> {
  db.games.all_with_key(it => it.player, user.id).reversed().to_list()
}

// A stranger can't tell a game that they aren't in from one that doesn't exist.
pub fn own_game(db: State, user: User, id: Str) -> Game {
  if db.games.get(id) is some(game) and game.players.has(user.id) { return game }
  fail calls.not_found("You aren't in that game, or it has been called off.")
}

pub fn game_to_set_up(db: State, user: User, id: Str) -> Game {
  game = own_game(db, user, id)
  if game.host_id != user.id { fail calls.forbidden("Only the host can do that.") }
  game
}
