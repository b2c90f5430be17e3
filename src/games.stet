// What a player is shown of their games.
import server/backend { User }
import ../share/setup { ObjectName, Pace }
import ./access
import ./state { State }

pub data ListedGame { key id: Text, title: Text }

export query mine(user: User, db: State) -> List<ListedGame> {
  access.own_games(db, user).map(((id, game)) => ListedGame { id, title: game.title })
}

pub data Lobby { id: Text, title: Text, pace: Pace, objects: List<ObjectName> }

export query show(user: User, db: State, id: Text) -> Lobby {
  game = access.own_game(db, user, id)
  Lobby { id, title: game.title, pace: game.pace, objects: game.objects }
}
