// Playing again with the same collection. The newest rematch's invitation is left on the old game,
// so nobody has to pass a link round.
import calls
import server/backend { After, Tx, User }
import ./access
import ./game_limit
import ./invite_code
import ./seating
import ./state { Game, Play, State }

// Returns the new game's id. The first player to ask hosts it, and any others take a seat.
export mutation play_again(_user: User, id: Text) -> After<Rematch, Text> {
  After(Rematch { id, code: invite_code.draw() })
}

// The same, but the user hosts it even if someone else's rematch is waiting.
export mutation start_another(_user: User, id: Text) -> After<Rematch, Text> {
  After(Rematch { id, code: invite_code.draw(), wants_own_table: true })
}

pub data Rematch { id: Text, code: Text, wants_own_table: Bool = false }

pub Rematch is backend.Change {
  fn save(self, user: User, edit db: State, edit tx: Tx) -> Text {
    // Every other game keeps its players and its invitation, and no game's play changes.
    claim if succeeds {
      every id: Text {
        (id == result or db.games.row(id) == (old db).games.row(id))
          and db.plays.row(id)?.market == (old db).plays.row(id)?.market
      }
    }

    // Nobody else gains or loses a seat at the table that the user ends up at.
    claim if succeeds {
      every other: Text {
        other == user.id or is_seated(db, result, other) == is_seated(old db, result, other)
      }
    }

    // Someone who asks for a table of their own is its host.
    claim if succeeds and @wants_own_table { db.games.row(result)?.host_id == user.id }

    access.DealtGame { game, play, .. } = access.dealt_game(db, user, @id)
    if play.market.phase() is not :over { fail calls.invalid("Finish this game first.") }
    if access.open_rematch(db, play) is some((waiting_id, waiting)) {
      if access.is_host(user, waiting) { return waiting_id }
      if not @wants_own_table { return seating.sit_down(user, edit db, waiting.code) }
    }

    next = Game { ..game, host_id: user.id, code: @code, players: [user.id] }
    new_id = game_limit.start(edit db, edit tx, next)
    db.plays.put(@id, Play { ..play, rematch_code: @code })
    new_id
  }
}

spec fn is_seated(db: State, id: Str, player_id: Str) -> Bool {
  db.games.row(id) is some(game) and game.players.has(player_id)
}
