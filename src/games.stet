// The list of a user's games.
import server/backend { User }
import ./access
import ./state { State }

pub data ListedGame { key id: Text, title: Text }

export query mine(user: User, db: State) -> List<ListedGame> {
  access.own_games(db, user).map(((id, game)) => ListedGame { id, title: game.title })
}
