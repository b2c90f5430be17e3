// What the players see of a game before the deal.
import server/backend { User }
import ../share/names
import ../share/setup { ObjectName, Pace }
import ./access
import ./account
import ./state { Game, State }

pub data Guest { key id: Text, name: Text, is_host: Bool }

pub data Lobby {
  id: Text,
  title: Text,
  pace: Pace,
  code: Text,
  objects: List<ObjectName>,
  wants_barrow: Bool,
  guests: List<Guest>,
  is_host: Bool,
}

pub fn lobby_for(db: State, user: User, id: Str, game: Game) -> Lobby {
  Lobby {
    id,
    title: game.title,
    pace: game.pace,
    code: game.code,
    objects: game.objects,
    wants_barrow: game.wants_barrow,
    guests: game.players.map(player_id => Guest {
      id: player_id,
      name: player_name(db, game, player_id),
      is_host: player_id == game.host_id,
    }),
    is_host: access.is_host(user, game),
  }
}

// Numbers those whose names read alike, in an order that the deal doesn't change.
pub fn player_name(db: State, game: Game, player_id: Str) -> Text {
  ahead = game.players.filter(other => other < player_id).sorted()
  name_after(ahead.map(other => account.name_of(db, other)), account.name_of(db, player_id))
}

fn name_after(ahead: [Text], name: Str) -> Text {
  var taken = Set.of([names.key("You")])  // That's what the page calls whoever is looking.
  for other in ahead { _ = take_free_name(edit taken, other) }
  take_free_name(edit taken, name)
}

fn take_free_name(edit taken: Set<Text>, typed: Str) -> Text {
  name = names.without_overrides(typed)
  var shown = copy name, number = 1
  while not taken.add(names.key(shown)) {
    number += 1
    shown = "{name} ({number})"
  }

  shown
}
