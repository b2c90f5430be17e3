// The proof that a player isn't sent their own values before the end. Nothing calls it. It shows a
// game twice, with the player's values replaced in between, and claims the same answer. The claims
// in main.stet leave no other way for a query to get at values.
import server/backend { User }
import server/private_rows { Private }
import ../share/terms { Value }
import ./games
import ./state { State }

pub type Answer<T, E> = replied(T) | refused(E)

// A refusal could give a secret away too, so it's compared as well.
pub fn answer<T, E>(ask: fn() -> T fails E) -> Answer<T, E> {
  :replied(ask() catch refusal { return :refused(refusal) })
}

fn is_over(db: State, id: Str) -> Bool { db.plays.get(id)?.market.phase() == :over }

pub fn board_hides_own_values(
  edit db: State,
  user: User,
  id: Text,
  asked_id: Text,
  take other: Private<List<Value>>,
) -> ProofOnly<Bool> fails nothing {
  claim result

  if is_over(db, id) { return proof_only(true) }
  before = answer(() => games.show(user, db, asked_id))
  db.values.put((id, user.id), other)
  after = answer(() => games.show(user, db, asked_id))
  proof_only(identical(before, after))
}
