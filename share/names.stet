// The names that people type for themselves and for objects, as those read on a screen.
import unicode

// Leaves out the characters that make a browser draw the text after them in another order.
pub fn without_overrides(typed: Str) -> Text {
  without(typed, char => char is '\u{202a}'..='\u{202e}' | '\u{2066}'..='\u{2069}')
}

// Names have the same key if they differ only in case, spacing or what can't be seen.
pub fn key(name: Str) -> Text {
  unicode.name_key(unicode.words(without(name, is_invisible)).join(" "))
}

pub fn shows_nothing(text: Str) -> Bool { without(text, is_invisible).is_blank() }

// Unicode counts tags as invisible too, but they're what tells England's flag from Scotland's.
fn is_invisible(char: Char) -> Bool {
  unicode.is_default_ignorable(char) and char is not '\u{e0020}'..='\u{e007f}'
}

fn without(text: Str, is_unwanted: fn(Char) -> Bool) -> Text {
  var kept = ""
  for char in text.chars {
    if not is_unwanted(char) { kept.push_char(char) }
  }

  kept
}

expect key(" Top\u{a0} HAT\u{200b}") == "top hat"
expect key("Tophat") != key("Top hat")
expect key("🏴\u{e0065}\u{e007f}") != key("🏴\u{e0073}\u{e007f}")
