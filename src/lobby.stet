// What the players see of a game before the deal.
import unicode
import server/backend { User }
import ../share/setup { ObjectName, Pace }
import ./access
import ./account
import ./state { Game, State }

pub data Guest { key id: Text, name: Text, is_host: Bool }

pub data Lobby {
  id: Text,
  title: Text,
  pace: Pace,
  code: Text,
  objects: List<ObjectName>,
  guests: List<Guest>,
  is_host: Bool,
}

pub fn lobby_for(db: State, user: User, id: Str, game: Game) -> Lobby {
  Lobby {
    id,
    title: game.title,
    pace: game.pace,
    code: game.code,
    objects: game.objects,
    guests: game.players.map(player_id => Guest {
      id: player_id,
      name: player_name(db, game, player_id),
      is_host: player_id == game.host_id,
    }),
    is_host: access.is_host(user, game),
  }
}

// Numbers those who share a name, in an order that the deal doesn't change.
pub fn player_name(db: State, game: Game, player_id: Str) -> Text {
  name = account.name_of(db, player_id)
  namesakes_ahead = game.players.count(other => {
    other < player_id and unicode.name_key(account.name_of(db, other)) == unicode.name_key(name)
  })

  if namesakes_ahead == 0 { name } else { "{name} ({namesakes_ahead + 1})" }
}
