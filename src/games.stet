// What a player is shown of their games.
import server/backend { User }
import ../share/board { Board, Player }
import ./access
import ./lobby { Lobby, lobby_for, player_name }
import ./state { State }

pub type ShownGame = gathering(Lobby) | dealt(Board)

export query show(user: User, db: State, id: Text) -> ShownGame {
  if db.plays.has(id) { return :dealt(board_for(db, user, id)) }
  :gathering(lobby_for(db, user, id, access.own_game(db, user, id)))
}

fn board_for(db: State, user: User, id: Str) -> Board {
  access.Sitting { game, play, seat } = access.sitting(db, user, id)
  market = play.market
  Board {
    id,
    title: game.title,
    objects: game.objects[..market.holders.size].map(name => Text(name)),
    players: game.players.map(player_id => Player {
      name: player_name(db, game, player_id),
      values: access.shown_values(db, user, id, player_id),
    }),
    my_seat: seat,
    holders: market.holders,
    phase: market.phase(),
    turn: market.turn,
    mover: market.mover(),
    offers: market.offers,
    skipped_turns: market.skipped_turns,
    hunches: List.filled_by(market.holders.size, object => access.own_hunch(db, user, id, object)),
  }
}

pub data ListedGame { key id: Text, title: Text }

export query mine(user: User, db: State) -> List<ListedGame> {
  access.own_games(db, user).map(((id, game)) => ListedGame { id, title: game.title })
}
