// A player's private guesses at their own tastes, which are marked at the end.
import calls
import server/backend { User }
import server/private_rows { Private }
import ../share/terms { Hunch }
import ./access
import ./state { State }

export mutation note(user: User, edit db: State, id: Text, object: Size, hunch: Hunch) {
  market = access.dealt_game(db, user, id).play.market
  if market.phase() is :over {
    fail calls.invalid("The game is over, so it's too late to guess.")
  }

  if object >= market.in_play() { fail calls.invalid("That object isn't in this game.") }
  db.hunches.put((id, user.id, object), Private(user.id, hunch))
}
