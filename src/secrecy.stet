// The proofs that a player isn't sent their own values before the end, or anyone else's hunches.
// Nothing calls them. Each shows a game twice, with the secret replaced in between, and claims the
// same answer. The claims in main.stet leave no other way for a query to read either.
import server/backend { User }
import server/private_rows { Private }
import ../share/terms { Hunch, Value }
import ./games
import ./state { State }

pub type Answer<T, E> = replied(T) | refused(E)

// A refusal could give a secret away too, so it's compared as well.
pub fn answer<T, E>(ask: fn() -> T fails E) -> Answer<T, E> {
  :replied(ask() catch refusal { return :refused(refusal) })
}

fn is_over(db: State, id: Str) -> Bool { db.plays.get(id)?.market.phase() == :over }

pub fn board_hides_own_values(
  edit db: State,
  user: User,
  id: Text,
  asked_id: Text,
  take other: Private<List<Value>>,
) -> ProofOnly<Bool> fails nothing {
  claim result

  if is_over(db, id) { return proof_only(true) }
  before = answer(() => games.show(user, db, asked_id))
  db.values.put((id, user.id), other)
  after = answer(() => games.show(user, db, asked_id))
  proof_only(identical(before, after))
}

pub fn board_hides_others_hunches(
  edit db: State,
  user: User,
  asked_id: Text,
  key: (Text, Text, Int),
  take other: Private<Hunch>,
) -> ProofOnly<Bool> fails nothing {
  claim result

  if key.1 == user.id { return proof_only(true) }
  before = answer(() => games.show(user, db, asked_id))
  db.hunches.put(key, other)
  after = answer(() => games.show(user, db, asked_id))
  proof_only(identical(before, after))
}
