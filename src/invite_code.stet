// The code that lets someone take a seat in a game. It's short enough to read out across a room.
import clock { random_id }
import unicode

// This leaves out the letters and digits that look alike.
const alphabet = "ABCDEFGHJKMNPQRSTUVWXYZ23456789"
const length = 8

pub fn draw() -> Text {
  var code = ""
  for _ in 0..length { code.push(alphabet[random_id(alphabet.size)]) }
  code
}

// Forgives the case, spaces and dashes with which someone may type a code, or takes the code from
// an invitation's link.
pub fn tidy(typed: Str) -> Text {
  trimmed = unicode.trim(typed)
  (code_in_link(trimmed) else trimmed).upper_ascii().replace(" ", "").replace("-", "")
}

// The site's name is ignored, since one server may go by several.
fn code_in_link(link: Str) -> Str? {
  address = link.cut('#').0.cut('?').0
  (start, code) = (address.strip_suffix("/") else address).cut_last('/')
  if start.ends_with("/join") { code } else { none }
}

expect tidy(" abcd-2345 ") == "ABCD2345"
expect tidy("https://games.example/join/abcd-2345") == "ABCD2345"
expect code_in_link("https://games.example/join/") is none
expect code_in_link("https://games.example/games/ABCD2345") is none
