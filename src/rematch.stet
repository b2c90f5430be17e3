// Playing again with the same collection. The new game's invitation is left on the old one, so
// nobody has to pass a link round.
import calls
import server/backend { After, Tx, User }
import ./access
import ./game_limit
import ./invite_code
import ./seating
import ./state { Game, Play, State }

// Returns the new game's id. The first player to ask hosts it, and any others take a seat.
export mutation play_again(_user: User, id: Text) -> After<Rematch, Text> {
  After(Rematch { id, code: invite_code.draw() })
}

pub data Rematch { id: Text, code: Text }

pub Rematch is backend.Change {
  fn save(self, user: User, edit db: State, edit tx: Tx) -> Text {
    access.Sitting { game, play, .. } = access.sitting(db, user, @id)
    if play.market.phase() is not :over { fail calls.invalid("Finish this game first.") }
    if access.open_rematch(db, play) is some(waiting) {
      return seating.sit_down(user, edit db, waiting.code)
    }

    next = Game { ..game, host_id: user.id, code: @code, players: [user.id] }
    new_id = game_limit.start(edit db, edit tx, next)
    db.plays.put(@id, Play { ..play, rematch_code: @code })
    new_id
  }
}
