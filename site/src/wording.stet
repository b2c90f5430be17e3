// Small pieces of text that several views share.

pub fn figure(number: Int?) -> Text {
  if number is some(known) { "{known}" } else { "?" }
}

pub fn signed(number: Int) -> Text {
  if number > 0 { "+{number}" } else if number < 0 { "−{number.abs()}" } else { "±0" }
}

expect [3, 0, -12].map(signed) == ["+3", "±0", "−12"]
