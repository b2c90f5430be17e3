// A collection as a host would type it. The "!" keeps one name from being the start of another.
pub fn things(count: Size) -> Text {
  List.filled_by(count, number => "Thing {number}!").join("\n")
}

expect parse("Spoon\n\n Kite \nLamp\nBicycle\n").join("|") == "Spoon|Kite|Lamp|Bicycle"

test "a collection has from 4 to 40 objects" {
  expect parse(things(40)).size == 40
  expect parse(things(each(0, 3, 41))) fails e and e.message.starts_with("List from 4 to 40")
}

test "no object is listed twice, however it's capitalized" {
  expect parse("Éclair\nKite\nLamp\néCLAIR") fails e
    and e.message == "“éCLAIR” is on the list twice."
}

test "a name has up to 40 characters" {
  expect parse("{things(3)}\n{"é".repeat(40)}").size == 4
  expect parse("{things(3)}\n{"é".repeat(41)}") fails e and e.message.contains("is too long")
}

test "an object isn't listed twice with other spacing" {
  expect parse("Top hat\nKite\nLamp\nTop  hat") fails e and e.message.contains("on the list twice")
}

test "a line with nothing to see on it is skipped" {
  expect parse("{things(4)}\n{each("\u{200b}", "\u{200e}")}").size == 4
}

table Unseen     | typed: Str {
  space          | " "
  tab            | "\t"
  no_break_space | "\u{a0}"
  zero_width     | "\u{200b}"
  soft_hyphen    | "\u{ad}"
  direction_mark | "\u{200e}"
  backwards      | "\u{202e}"
  emoji_style    | "\u{fe0f}"
}

type Clutter = List<Unseen> where it.size <= 8

test "what can't be seen never makes an object, or tells two apart" (clutter: Clutter) {
  unseen = clutter.map(piece => piece.typed).join("")
  expect parse("{unseen}\n{things(4)}\n{unseen}") == parse(things(4))
  expect parse("{things(4)}\n{unseen}Thing {unseen}0!{unseen}") fails e
    and e.message.contains("on the list twice")
  expect not parse("{things(3)}\n{unseen}Kite")[3].contains("\u{202e}")
}
