// Small pieces of text that several views share.
import ../../share/board { Board }
import ../../share/setup { max_players }

const shapes: List<Text> = ["●", "▲", "■", "◆", "★", "♣", "✚", "♥"]

expect Set.of(shapes).size == max_players

// The shape that goes with a rival's name on their stall, their standing and their column of
// values, so that those can be matched however alike two names are.
pub fn shape(game: Board, seat: Size) -> Text? {
  if seat == game.my_seat { none } else { shapes[seat] }
}

pub fn figure(number: Int?) -> Text {
  if number is some(known) { "{known}" } else { "?" }
}

pub fn signed(number: Int) -> Text {
  if number > 0 { "+{number}" } else if number < 0 { "−{number.abs()}" } else { "±0" }
}

expect [3, 0, -12].map(signed) == ["+3", "±0", "−12"]
