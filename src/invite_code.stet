// The code that lets someone take a seat in a game. It's short enough to read out across a room.
import clock { random_id }

// This leaves out the letters and digits that look alike.
const alphabet = "ABCDEFGHJKMNPQRSTUVWXYZ23456789"
const length = 8

pub fn draw() -> Text {
  var code = ""
  for _ in 0..length { code.push(alphabet[random_id(alphabet.size)]) }
  code
}

// Forgives the case, spaces and dashes with which someone may type a code.
pub fn tidy(typed: Str) -> Text { typed.upper_ascii().replace(" ", "").replace("-", "") }

expect tidy(" abcd-2345 ") == "ABCD2345"
