// Blocs are told apart by name in the tables and menus, so no two may share one.
import unicode

const max_length = 60

pub fn is_fit(name: Str) -> Bool {
  claim result == (not unicode.trim(name).is_empty() and name.char_count() <= 60)

  not unicode.trim(name).is_empty() and name.char_count() <= max_length
}

// Two names are the same if their keys are, whichever way they're capitalised.
pub fn key_of(name: Str) -> Text { unicode.name_key(name) }

// The names that are in use, by their keys.
pub type Taken { by_key: Map<Text, Text> }

pub fn Taken.new() -> Taken { Taken { by_key: Map() } }

pub spec fn Taken.has_key(self, key: Text) -> Bool { @by_key.has(key) }

pub spec fn Taken.allows(self, name: Str) -> Bool { is_fit(name) and not @has_key(key_of(name)) }

pub fn Taken.add(edit self, name: Str) {
  claim every key: Text { @has_key(key) == (old @has_key(key) or key == key_of(name)) }

  @by_key[key_of(name)] = name
}

// Says what's wrong with this name for another bloc.
pub fn Taken.problem(self, name: Str) -> Text? {
  claim (result is none) == @allows(name)

  if unicode.trim(name).is_empty() { return "Give the bloc a name." }
  if not is_fit(name) { return "Keep the name to {max_length} characters." }
  "There's already a bloc called {try @by_key.get(key_of(name))}."
}

// The name itself if another bloc may have it. Otherwise it's cut short if need be, and given the
// first number that's free.
pub fn Taken.unused(self, name: Str, first_number: Int = 2) -> Text {
  claim @allows(result)
  claim if @allows(name) { result == name }

  if @problem(name) is none { return name }
  stem = if unicode.trim(name).is_empty() { "Unnamed" } else { unicode.trim(name) }
  var candidate = shortened(stem, max_length), number = first_number
  while @problem(candidate) is not none {
    suffix = " ({number})"
    candidate = shortened(stem, max_length - suffix.size) + suffix
    number += 1
  }

  candidate
}

fn shortened(name: Str, length: Int) -> Text {
  if name.char_count() <= length { name } else { "{name.first_chars(length - 1)}…" }
}
