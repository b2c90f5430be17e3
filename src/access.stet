// Who may see and do what. Queries and mutations get their rows from these functions, and don't
// test the user themselves.
import calls
import server/backend { User }
import server/private_rows
import ../share/setup { max_players }
import ../share/terms { Hunch, Value, Verdict }
import ./invite_code
import ./state { Game, Play, State }

pub fn is_player(user: User, game: Game) -> Bool { game.players.has(user.id) }

pub fn is_host(user: User, game: Game) -> Bool { game.host_id == user.id }

// The games in which the user has a seat, newest first.
pub fn own_game_ids(db: State, user: User) -> List<Text> {
  db.games.all_with_key(it => it.player, user.id).reversed().keys()
}

// A stranger can't tell a game that they aren't in from one that doesn't exist.
pub fn own_game(db: State, user: User, id: Str) -> Game {
  if db.games.get(id) is some(game) and is_player(user, game) { return game }
  fail calls.not_found("You aren't in that game, or it has been called off.")
}

const already_started = "This game has already started."

pub fn undealt_game(db: State, user: User, id: Str) -> Game {
  game = own_game(db, user, id)
  if db.plays.has(id) { fail calls.forbidden(already_started) }
  game
}

pub fn game_to_set_up(db: State, user: User, id: Str) -> Game {
  game = undealt_game(db, user, id)
  if not is_host(user, game) { fail calls.forbidden("Only the host can do that.") }
  game
}

// Returns the game's id too. Knowing the code is all that it takes.
pub fn invited_game(db: State, code: Str) -> (Text, Game) {
  db.games.find(it => it.code, invite_code.tidy(code))
    else fail calls.not_found("No game has that code. Ask your host for the latest one.")
}

// Returns why an invited person can't take a seat, or none if they can.
pub fn seat_refusal(db: State, id: Str, game: Game) -> Text? {
  if db.plays.has(id) { return already_started }
  if game.players.size >= max_players { return "This table is full." }
  none
}

// A finished game's players are invited to its newest rematch, until that's dealt or its code
// changes. Returns its id too.
pub fn open_rematch(db: State, finished: Play) -> (Text, Game)? {
  (id, game) = try db.games.find(it => it.code, try finished.rematch_code)
  if db.plays.has(id) { none } else { (id, game) }
}

// A game that has been dealt, and the user's seat in it.
pub data DealtGame { game: Game, play: Play, seat: Size }

pub fn dealt_game(db: State, user: User, id: Str) -> DealtGame {
  game = own_game(db, user, id)
  play = db.plays.get(id) else fail calls.invalid("This game hasn't started yet.")
  seat = game.players.find(user.id) else panic("own_game has found them")
  DealtGame { game, play, seat }
}

pub fn own_hunch(db: State, user: User, id: Str, object: Int) -> Hunch {
  claim result is :unsure or db.hunches.row((id, user.id, object))?.owner == user.id

  stored = db.hunches.get((id, user.id, object)) else return :unsure
  stored.read(private_rows.read_as(user.id)) else :unsure
}

// ## Values

pub fn shown_values(db: State, user: User, id: Str, player_id: Str) -> List<Value>? {
  // A player's values are shown to their rivals, and to themselves only once the game is over.
  claim if db.values.row((id, player_id)) is some(row)
      and db.plays.row(id) is some(saved)
      and db.games.row(id) is some(seated) {
    (result is not none)
      == (seated.players.has(user.id)
        and (player_id != user.id or saved.market.phase() is :over)
        and row.owner == player_id)
  } else {
    result is none
  }

  // Nobody is shown a value for an object that's yet to arrive.
  claim result is none or result == values_in_play(db, id, player_id)

  (game, play) = (try db.games.get(id), try db.plays.get(id))
  if not is_player(user, game) { return none }
  if player_id == user.id and play.market.phase() is not :over { return none }
  stored = try db.values.get((id, player_id))
  values = try stored.read(private_rows.read_as(player_id))
  values[..play.market.in_play()]
}

// This is all that anyone learns of their own values before the end.
pub fn verdict(db: State, id: Str, player_id: Str, given: Size, received: Size) -> Verdict {
  stored = db.values.get((id, player_id)) else panic("the deal gives everyone values")
  values = stored.read(private_rows.read_as(player_id)) else panic("they own their values")
  gain = values[received] - values[given]
  if gain > 0 { :better } else if gain < 0 { :worse } else { :equal }
}

pub spec fn true_values(db: State, id: Str, player_id: Str) -> List<Value>? {
  stored = try db.values.row((id, player_id))
  stored.read(private_rows.read_as(player_id))
}

pub spec fn values_in_play(db: State, id: Str, player_id: Str) -> List<Value>? {
  (values, play) = (try true_values(db, id, player_id), try db.plays.row(id))
  if play.market.in_play() <= values.size { values[..play.market.in_play()] } else { none }
}

pub spec fn is_true_verdict(
  db: State,
  id: Str,
  player_id: Str,
  given: Size,
  received: Size,
  told: Verdict,
) -> Bool {
  values = true_values(db, id, player_id) else return false
  match told {
    :better => values[received] > values[given]
    :worse => values[received] < values[given]
    :equal => values[received] == values[given]
  }
}
