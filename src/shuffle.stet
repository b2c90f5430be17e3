// All the chance in a game. A transaction can't draw random numbers, so enough are drawn beforehand
// for the largest game, and the deal uses those that it needs.
import ../share/setup { hand_size, max_objects, max_players }
import ../share/terms { Value, max_value }

// `price_tags` has a pile of every value for each object. Each player gets another tag from that
// pile, so no two of them value the object alike.
pub data Shuffle { seat_order: List<Size>, object_order: List<Size>, price_tags: List<List<Size>> }

pub fn draw() -> Shuffle {
  Shuffle {
    seat_order: random_order(max_players),
    object_order: random_order(max_objects),
    price_tags: List.filled_by(max_players * hand_size, _ => random_order(max_value)),
  }
}

// This doesn't use a seeded generator, since a player could work out its seed from their rivals'
// values, and so learn their own.
fn random_order(count: Size) -> List<Size> {
  var order = List<Size>()
  for next in 0..count { order.insert(Random.below(next + 1), next) }
  order
}

pub fn arrange<T: Copy>(items: [T], order: [Size]) -> List<T> {
  order.filter(at => at < items.size).map(at => copy items[at])
}

pub fn Shuffle.values_for(self, seat: Size, object_count: Size) -> List<Value> {
  @price_tags[..object_count].map(pile => Value(pile[seat] + 1))
}
