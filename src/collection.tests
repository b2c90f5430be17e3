fn numbered(count: Size) -> Text { List.filled_by(count, i => "Thing {i}").join("\n") }

expect parse("Spoon\n\n Kite \nLamp\nBicycle\n").join("|") == "Spoon|Kite|Lamp|Bicycle"

test "a collection has from 4 to 40 objects" {
  expect parse(numbered(40)).size == 40
  expect parse(numbered(each(0, 3, 41))) fails e and e.message.starts_with("List from 4 to 40")
}

test "no object is listed twice, however it's capitalized" {
  expect parse("Éclair\nKite\nLamp\néCLAIR") fails e
    and e.message == "“éCLAIR” is on the list twice."
}

test "a name has up to 40 characters" {
  expect parse("{numbered(3)}\n{"é".repeat(40)}").size == 4
  expect parse("{numbered(3)}\n{"é".repeat(41)}") fails e and e.message.contains("is too long")
}

test "an object isn't listed twice with other spacing" {
  expect parse("Top hat\nKite\nLamp\nTop  hat") fails e and e.message.contains("on the list twice")
}

test "a line with nothing to see on it is skipped" {
  expect parse("{numbered(4)}\n{each("\u{200b}", "\u{200e}")}").size == 4
}
