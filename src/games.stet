// What a player is shown of their games.
import server/backend { User }
import ./access
import ./lobby { Lobby, lobby_for }
import ./state { State }

pub data ListedGame { key id: Text, title: Text }

export query mine(user: User, db: State) -> List<ListedGame> {
  access.own_games(db, user).map(((id, game)) => ListedGame { id, title: game.title })
}

export query show(user: User, db: State, id: Text) -> Lobby {
  lobby_for(db, user, id, access.own_game(db, user, id))
}
