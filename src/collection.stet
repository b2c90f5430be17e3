// Reads the odds and ends that a host has typed.
import calls { CallError }
import ../share/names
import ../share/setup { ObjectName, max_objects, min_objects, typed_lines }

pub fn parse(typed: Str) -> List<ObjectName> {
  lines = typed_lines(typed)
  if not (min_objects <= lines.size <= max_objects) {
    fail refusal("List from {min_objects} to {max_objects} objects, one on each line.")
  }

  var objects = List<ObjectName>(), keys = Set<Text>()
  for line in lines {
    name = ObjectName.of(line)
      else fail refusal("“{line.first_bytes(20)}…” is too long. Keep each object to 40 characters.")
    if not keys.add(names.key(name)) { fail refusal("“{name}” is on the list twice.") }
    objects.push(name)
  }

  objects
}

fn refusal(message: Str) -> CallError { calls.invalid(message, field: "objects") }
