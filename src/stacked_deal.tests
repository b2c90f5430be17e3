// A deal that's known beforehand, for scenes that run in `play_stacked`. Ann, Bo and Cy play in
// that order, and the objects are dealt as they're listed.
import ../share/setup { Pace, Setup }
import ./party { Party, party_of_three }

pub const spoon = 0
pub const kite = 1
pub const bicycle = 2
pub const umbrella = 3
pub const teapot = 4
pub const candle = 5
pub const globe = 6
pub const lamp = 7

pub const object_names = "Spoon Kite Bicycle Umbrella Teapot Candle Globe Lamp Drum Radio Anchor Cactus Mirror Crown Feather Magnet"

// What each of the first eight is worth to Ann, Bo and Cy. Any other is worth 1, 2 and 3.
const values = [
  [4, 10, 7],
  [9, 12, 2],
  [18, 5, 11],
  [1, 14, 6],
  [13, 3, 16],
  [7, 20, 8],
  [15, 6, 19],
  [4, 17, 1],
]

pub fn stacked_party(pace: Pace = :live) -> Party {
  party_of_three(Setup { title: "Attic", objects: object_names.replace(" ", "\n"), pace })
}

// Each pick is the number that the shuffle passes to `Random.below`, and the answer that it gets.
pub shared type StackedRandom { picks: List<(Int, Int)>, next: Size = 0 }

pub StackedRandom is Random {
  forward bytes

  fn below(edit self, n: Int) -> Int {
    (expected, pick) = @picks[@next]
    if n != expected { return Random.below(n) }
    @next = (@next + 1) % @picks.size
    pick
  }
}

pub fn stacked_random() -> StackedRandom {
  var picks = picks_for([], 8) + picks_for([], 40)
  for object in 0..22 {
    picks.append(picks_for((values.get(object) else [1, 2, 3]).map(value => value - 1), 20))
  }

  StackedRandom { picks }
}

// The picks that shuffle the numbers below `count` into an order that begins with `start`.
fn picks_for(start: [Int], count: Size) -> List<(Int, Int)> {
  order = start + List<Int>.filled_by(count, number => number).filter(it => not start.has(it))
  List.filled_by(count, next => {
    place = order.find(next) else panic("it has every number")
    (Int(next) + 1, Int(order[..place].count(earlier => earlier < next)))
  })
}
