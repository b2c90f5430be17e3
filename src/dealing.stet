// The deal, which starts a game.
import calls { Seen }
import server/backend { After, Tx, User }
import server/private_rows { Private }
import server/store
import ../share/setup { deal_refusal, max_in_play, max_players, spare_count }
import ../share/terms { Value, the_barrow }
import ./access
import ./lobby { Lobby, lobby_for }
import ./market { Market }
import ./shuffle { Shuffle, arrange }
import ./state { Play, State }
import ./turn_mail

// `seen` keeps the host from dealing to a table that has changed since they looked.
export mutation deal(_user: User, seen: Seen<Lobby>) -> After<Deal, ()> {
  // Each deal gets a shuffle of its own, and takes the first that comes.
  claim succeeds
    and shuffle.draw.calls.size == 1
    and shuffle.draw.calls[0].result == result.value.drawn

  After(Deal { seen, drawn: shuffle.draw() })
}

pub data Deal { seen: Seen<Lobby>, drawn: Shuffle }

pub Deal is backend.Change {
  fn save(self, user: User, edit db: State, edit tx: Tx) {
    spec dealt_id = @seen.value.id

    // The seats and the objects go in the orders that were drawn, and none is lost or doubled.
    claim if succeeds {
      (old db).games.row(dealt_id) is some(was)
        and db.games.row(dealt_id) is some(now)
        and now.players == arrange(was.players, @drawn.seat_order)
        and now.objects == arrange(was.objects, @drawn.object_order)
        and is_permutation(now.players, was.players)
        and is_permutation(now.objects, was.objects)
    }

    // Play starts at the first turn, and each seat holds the next two objects in that order.
    claim if succeeds {
      (old db).plays.row(dealt_id) is none
        and db.plays.row(dealt_id) is some(Play { market, .. })
        and db.games.row(dealt_id)?.players.size == market.seats
        and market.turn == 0
        and market.offers.is_empty()
        and every object, holder in market.holders {
          holder == if object < market.seats * 2 { object / 2 } else { the_barrow }
        }
    }

    // If the box is ticked, the barrow gets up to six more, and otherwise none.
    claim if succeeds and (old db).games.row(dealt_id) is some(was) {
      most = was.players.size * 2 + if was.wants_barrow { 6 } else { 0 }
      db.plays.row(dealt_id)?.market.holders.size == min(was.objects.size, most)
    }

    // Each player gets the values that were drawn for their seat. `State.rules` sees to it that
    // nobody has two.
    claim if succeeds
        and db.games.row(dealt_id) is some(now)
        and db.plays.row(dealt_id) is some(play)
        and now.players.all_distinct(it => it) {
      every seat, player_id in now.players {
        access.true_values(db, dealt_id, player_id) is some(values)
          and values == @drawn.values_for(seat, play.market.holders.size)
      }
    }

    // No two players have the same value for an object.
    claim if succeeds
        and db.games.row(dealt_id) is some(now)
        and now.players.all_distinct(it => it) {
      every one in now.players {
        every other in now.players {
          access.true_values(db, dealt_id, one) is some(ones)
            and access.true_values(db, dealt_id, other) is some(others)
            and (one == other or every object, value in ones { others.get(object) != value })
        }
      }
    }

    id = @seen.value.id
    var game = access.game_to_set_up(db, user, id)
    @seen.check_unchanged(
      lobby_for(db, user, id, game),
      "The table has just changed. Look again before you deal.",
    )
    if deal_refusal(game.players.size, game.objects.size) is some(reason) {
      fail calls.invalid(reason)
    }

    spec guests = game.players
    game.players = arrange(game.players, @drawn.seat_order)
    proof permutation_distinct(game.players, guests, it => it)
    prove game.players.has(game.host_id)
    game.objects = arrange(game.objects, @drawn.object_order)
    spares = spare_count(game.wants_barrow, game.players.size, game.objects.size)
    opening = Play { market: Market(game.players.size, spares), turn_began: tx.now }
    hand_out_values(edit db.values, id, game.players, opening.market.holders.size, @drawn)
    db.games.put(id, game)
    turn_mail.post(edit db.outbox, id, game, opening)
    db.plays.insert(id, opening)
  }
}

fn hand_out_values(
  edit values: store.Table<(Text, Text), Private<List<Value>>>,
  id: Str,
  players: [Text],
  object_count: Size,
  drawn: Shuffle,
) {
  require players.size <= max_players and object_count <= max_in_play
  claim every key: (Text, Text) { key.0 == id or values.row(key) == (old values).row(key) }
  claim if players.all_distinct(it => it) {
    every seat, player_id in players {
      values.row((id, player_id)) == Private(player_id, drawn.values_for(seat, object_count))
    }
  }

  for seat, player_id in players {
    values.put((id, player_id), Private(player_id, drawn.values_for(seat, object_count)))
  }
}
