// All the chance in a game. A transaction can't draw random numbers, so enough are drawn beforehand
// for the largest game, and the deal uses those that it needs.
part shuffle_proofs

import ../share/setup { max_in_play, max_objects, max_players }
import ../share/terms { Value, max_value }

// `value_piles` has a pile of every value for each object. Each player gets another one from that
// pile, so no two of them value the object alike.
pub type Shuffle {
  pub readonly seat_order: List<Size>,
  pub readonly object_order: List<Size>,
  value_piles: List<List<Size>>,
}
  claim is_order(@seat_order, 8) and is_order(@object_order, 40)
  claim @value_piles.size == 22 and every pile in @value_piles { is_order(pile, 20) }

// Whether it has each number below `count` once, and no other.
pub spec fn is_order(order: [Size], count: Int) -> Bool {
  order.size == count and order.all_distinct(at => at) and every at in order { at < count }
}

pub fn draw() -> Shuffle {
  // Each order and each pile is drawn by itself, so none says anything about another.
  claim random_order.calls.size == 24
    and random_order.calls[0].result == result.seat_order
    and random_order.calls[1].result == result.object_order
    and every object, pile in result.value_piles { random_order.calls[2 + object].result == pile }

  Shuffle {
    seat_order: random_order(max_players),
    object_order: random_order(max_objects),
    value_piles: List.filled_by(max_in_play, _ => random_order(max_value)),
  }
}

// This doesn't use a seeded generator, since a player could work out its seed from their rivals'
// values, and so learn their own.
fn random_order(count: Size) -> List<Size> {
  claim is_order(result, count)

  // Every order is as likely as any other. There are as many ways for these picks to fall as there
  // are orders, and no two give the same one.
  claim Random.below.calls.map(call => call.args.n) == range_list(1, count + 1)
  claim result == order_from(Random.below.calls.map(call => call.result else 0))

  var order = List<Size>()
  for next in 0..count { order.insert(Random.below(next + 1), next) }
  order
}

// Each pick says where the next number goes among those before it.
spec fn order_from(picks: [Int]) -> List<Int> {
  claim result.size == picks.size and every at in result { 0 <= at < picks.size }

  pick = picks.last() else return []
  earlier = order_from(picks[..picks.size - 1])
  place = pick.clamp(0, earlier.size)
  earlier[..place] + [earlier.size] + earlier[place..]
}

pub fn arrange<T: Copy>(items: [T], order: [Size]) -> List<T> {
  // Nothing is lost or doubled.
  claim if is_order(order, order.size) and items.size <= order.size {
    is_permutation(result, items)
  }

  // The deal's claims call this too, so only this one would notice if it ignored the order.
  claim every place, at in order.filter(it => it < items.size) {
    place < result.size and identical(result[place], items[at])
  }

  proof order_rearranges(items, order)
  order.filter(at => at < items.size).map(at => copy items[at])
}

pub fn Shuffle.values_for(self, seat: Size, object_count: Size) -> List<Value> {
  require seat < max_players and object_count <= max_in_play
  claim result.size == object_count
    and every object, value in result { value == @value_piles[object][seat] + 1 }

  @value_piles[..object_count].map(pile => Value(pile[seat] + 1))
}
