// The proofs that a shuffle is fair, and gives nothing away. Nothing here is ever run.
part of shuffle

// A player can't work out their values from their rivals'. Take any guess at one of them that no
// rival has for that object. Changing the places of two values in its pile makes the guess right,
// and leaves every other value at the table as it was. That shuffle is just as likely as the one
// that was drawn.
pub fn any_guess_could_be_right(
  drawn: Shuffle,
  players: Size,
  count: Size,
  seat: Size,
  object: Size,
  guess: Value,
) -> ProofOnly<Bool> {
  require seat < players <= 8 and object < count <= 22
  claim result

  if any rival in 0..players {
    rival != seat and drawn.values_for(rival, count)[object] == guess
  } {
    return proof_only(true)
  }

  var piles = copy drawn.value_piles
  proof pigeonhole_in_range(piles[object], it => it, 0, 20)
  place = piles[object].find(guess - 1) else return proof_only(false)
  piles[object].swap(seat, place)
  other = Shuffle { ..drawn, value_piles: piles }
  proof_only(
    other.values_for(seat, count) == drawn.values_for(seat, count).with_item_at(object, guess)
      and every rival in 0..players {
        rival == seat or other.values_for(rival, count) == drawn.values_for(rival, count)
      }
  )
}

pub proof fn different_picks_give_different_orders(first: [Int], second: [Int]) {
  require every next, pick in first { 0 <= pick <= next }
  require every next, pick in second { 0 <= pick <= next }
  claim if order_from(first) == order_from(second) { first == second }
}

proof fn order_rearranges<T: Exact>(items: [T], order: [Size]) {
  claim if is_order(order, order.size) and items.size <= order.size {
    is_permutation(order.filter(at => at < items.size).map(at => items[at]), items)
  }

  if is_order(order, order.size) and 0 < items.size <= order.size {
    kept = order.filter(at => at < items.size)
    places = range_list(0, items.size)
    pigeonhole_in_range(order, at => at, 0, order.size)
    prove every at in places { kept.has(at) }
    prove every at in kept { at < places.size and places[at] == at }
    prove kept.all_distinct(at => at)
    prove is_permutation(kept, places)
    permutation_map(kept, places, at => items.get(at) else items[0])
    prove identical(places.map(at => items.get(at) else items[0]), items)
    prove identical(kept.map(at => items.get(at) else items[0]), kept.map(at => items[at]))
  }
}
