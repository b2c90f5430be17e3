// Small pieces of text that several views share.
import ../../share/board { Board }

// Names a player at the start of a sentence.
pub fn who(game: Board, seat: Size) -> Text {
  if seat == game.my_seat { "You" } else { game.players[seat].name }
}

// Names a player in the middle of one.
pub fn whom(game: Board, seat: Size) -> Text {
  if seat == game.my_seat { "you" } else { game.players[seat].name }
}

pub fn figure(number: Int?) -> Text { if number is some(known) { "{known}" } else { "?" } }

pub fn signed(number: Int) -> Text {
  if number > 0 { "+{number}" } else if number < 0 { "−{number.abs()}" } else { "±0" }
}

expect [3, 0, -12].map(signed) == ["+3", "±0", "−12"]
