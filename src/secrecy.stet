// The proofs that a player isn't sent their own values before the end, anyone else's hunches,
// or anything about an object that's yet to arrive. Nothing calls them. Each shows a game twice,
// with the secret replaced in between, and claims the same answer. The claims in main.stet leave no
// other way for a query to read a value or a hunch.
import server/backend { User }
import server/private_rows { Private }
import ../share/setup { ObjectName }
import ../share/terms { Hunch, Value }
import ./access
import ./games
import ./state { Game, Play, State }

pub type Answer<T, E> = replied(T) | refused(E)

// A refusal could give a secret away too, so it's compared as well.
pub fn answer<T, E>(ask: fn() -> T fails E) -> Answer<T, E> {
  :replied(ask() catch refusal { return :refused(refusal) })
}

fn is_over(db: State, id: Str) -> Bool { db.plays.get(id)?.market.phase() == :over }

pub fn board_hides_own_values(
  edit db: State,
  user: User,
  id: Text,
  asked_id: Text,
  take other: Private<List<Value>>,
) -> ProofOnly<Bool> fails nothing {
  claim result

  if is_over(db, id) { return proof_only(true) }
  before = answer(() => games.show(user, db, asked_id))
  db.values.put((id, user.id), other)
  after = answer(() => games.show(user, db, asked_id))
  proof_only(identical(before, after))
}

pub fn board_hides_others_hunches(
  edit db: State,
  user: User,
  asked_id: Text,
  key: (Text, Text, Int),
  take other: Private<Hunch>,
) -> ProofOnly<Bool> fails nothing {
  claim result

  if key.1 == user.id { return proof_only(true) }
  before = answer(() => games.show(user, db, asked_id))
  db.hunches.put(key, other)
  after = answer(() => games.show(user, db, asked_id))
  proof_only(identical(before, after))
}

// Whether two lists about a game's objects agree on those that have been dealt or have arrived.
fn agree_so_far<T: Equal>(play: Play, one: [T], other: [T]) -> Bool {
  count = play.market.in_play()
  one.size == other.size and count <= one.size and one[..count] == other[..count]
}

pub fn board_hides_objects_to_come(
  edit db: State,
  user: User,
  id: Text,
  asked_id: Text,
  take other: List<ObjectName>,
) -> ProofOnly<Bool> fails nothing {
  claim result

  (some(game), some(play)) = (db.games.get(id), db.plays.get(id)) else return proof_only(true)
  if not agree_so_far(play, game.objects, other) { return proof_only(true) }

  // While anything is to come, `other` may differ in the objects that sit out too, since those
  // would give it away. After that, they're shown.
  if play.market.in_play() == play.market.holders.size { return proof_only(true) }
  before = answer(() => games.show(user, db, asked_id))
  db.games.put(id, Game { ..game, objects: other })
  after = answer(() => games.show(user, db, asked_id))
  proof_only(identical(before, after))
}

pub fn board_hides_values_to_come(
  edit db: State,
  user: User,
  id: Text,
  asked_id: Text,
  player_id: Text,
  take one: List<Value>,
  take other: List<Value>,
) -> ProofOnly<Bool> fails nothing {
  claim result

  play = db.plays.get(id) else return proof_only(true)
  if not agree_so_far(play, one, other) { return proof_only(true) }
  db.values.put((id, player_id), Private(player_id, one))
  first = copy db
  before = answer(() => games.show(user, first, asked_id))
  db.values.put((id, player_id), Private(player_id, other))
  after = answer(() => games.show(user, db, asked_id))
  prove every seated: Text {
    access.values_in_play(first, asked_id, seated) == access.values_in_play(db, asked_id, seated)
  }

  proof_only(identical(before, after))
}
