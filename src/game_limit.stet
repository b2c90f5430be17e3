// The limit on how many games an account starts, which keeps one account from filling the server.
import calls
import server/backend { Tx }
import ./state { Game, Start, State }

const max_starts = 30
const counts_for = 24h

// Saves a new game, and returns its id. `State.rules` refuses a game that's added any other way.
pub fn start(edit db: State, edit tx: Tx, game: Game) -> Text {
  // A host is refused just when 30 of their games are under 24 hours old, and nothing is saved.
  spec earlier = (old db).starts.row(game.host_id) else []
  claim fails == (earlier.count(it => (old tx).now < it.at + 24h) >= 30)
  claim if fails { identical(db, old db) }

  var starts = still_counting(db.starts.get(game.host_id) else [], tx.now)
  if starts.size >= max_starts {
    fail calls.forbidden("You've started {max_starts} games in the last 24 hours. Try again later.")
  }

  id = tx.new_id()
  starts.push(Start { game_id: id, at: tx.now })
  db.starts.put(game.host_id, starts)
  db.games.insert(id, game)
  id
}

fn still_counting(starts: [Start], now: Moment) -> List<Start> {
  starts.filter(it => now < it.at + counts_for)
}
