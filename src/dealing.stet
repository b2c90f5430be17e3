// The deal, which starts a game.
import calls { Seen }
import server/backend { After, Tx, User }
import server/private_rows { Private }
import ../share/setup { deal_refusal }
import ./access
import ./lobby { Lobby, lobby_for }
import ./market { Market }
import ./shuffle { Shuffle, arrange }
import ./state { Play, State }

// `seen` keeps the host from dealing to a table that has changed since they looked.
export mutation deal(_user: User, seen: Seen<Lobby>) -> After<Deal, ()> {
  After(Deal { seen, drawn: shuffle.draw() })
}

data Deal { seen: Seen<Lobby>, drawn: Shuffle }

Deal is backend.Change {
  fn save(self, user: User, edit db: State, edit tx: Tx) {
    id = @seen.value.id
    var game = access.game_to_set_up(db, user, id)
    @seen.check_unchanged(
      lobby_for(db, user, id, game),
      "The table has just changed. Look again before you deal.",
    )
    if deal_refusal(game.players.size, game.objects.size) is some(reason) {
      fail calls.invalid(reason)
    }

    game.players = arrange(game.players, @drawn.seat_order)
    game.objects = arrange(game.objects, @drawn.object_order)
    opening = Market(game.players.size)
    for seat, player_id in game.players {
      db.values.put(
        (id, player_id),
        Private(player_id, @drawn.values_for(seat, opening.holders.size)),
      )
    }

    db.games.put(id, game)
    db.plays.put(id, Play { market: opening, turn_began: tx.now })
  }
}
