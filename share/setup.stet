// What a host chooses for a game, and the limits on it.
import unicode
import ./names

pub const min_players = 2
pub const max_players = 8
pub const hand_size = 2
pub const min_objects = min_players * hand_size
pub const max_objects = 40
pub const max_spares = 6
pub const max_in_play = max_players * hand_size + max_spares

pub type Title = Text
  where not it.is_blank() and it.char_count() <= 60, "Name the game, in up to 60 characters."

pub type ObjectName = Text where not it.is_blank() and it.char_count() <= 40

// `patience` is how long the others have to wait before they can go on without someone.
pub table Pace | patience: Duration | label: Str {
  live         | 2m                 | "All together, two minutes a turn"
  relaxed      | 24h                | "Now and then, a day a turn"
}

// The host's form. `objects` has one on each line.
pub data Setup { title: Title, objects: Text, pace: Pace = :live, wants_barrow: Bool = true }

pub fn typed_lines(typed: Str) -> List<Text> {
  names.without_overrides(typed)
    .lines()
    .map(line => Text(unicode.trim(line)))
    .filter(line => not names.shows_nothing(line))
}

expect typed_lines(" Spoon \r\n\n\u{a0}\nOld kite") == ["Spoon", "Old kite"]

// Returns why a game can't be dealt yet, or none if it can.
pub fn deal_refusal(player_count: Size, object_count: Size) -> Text? {
  if player_count < min_players { return "It takes two to trade. Wait for a friend to join." }
  needed = player_count * hand_size
  if object_count >= needed { return none }
  "{player_count} players need {needed} objects. Edit the game to add {needed - object_count} more."
}

// How many spare objects the deal picks for the barrow. With none, there's no barrow.
pub fn spare_count(wants_barrow: Bool, player_count: Size, object_count: Size) -> Size {
  if not wants_barrow { return 0 }
  (object_count - player_count * hand_size).clamp(0, max_spares)
}

expect [4, 6, 7, 9, 12, 13].map(objects => spare_count(true, 3, objects)) == [0, 0, 1, 3, 6, 6]
expect spare_count(false, 3, 16) == 0
