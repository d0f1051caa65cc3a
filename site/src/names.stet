// Blocs are told apart by name in the tables and menus, so no two may share one.
import unicode
import ./rules/chamber { Chamber }

const max_length = 60

// The names that are in use, by a key that ignores how they're capitalised.
pub type Taken { by_key: Map<Text, Text> }

// `except` is the id of a bloc that's being renamed, and so may keep its own name.
pub fn taken(chamber: Chamber, except: Int? = none) -> Taken {
  var names = Taken { by_key: Map() }
  for bloc in chamber.blocs {
    if bloc.id != except { names.add(bloc.name) }
  }

  names
}

pub fn Taken.add(edit self, name: Str) { @by_key[unicode.name_key(name)] = name }

// Says what's wrong with this name for another bloc.
pub fn Taken.problem(self, name: Str) -> Text? {
  trimmed = unicode.trim(name)
  if trimmed.is_empty() { return "Give the bloc a name." }
  if trimmed.char_count() > max_length { return "Keep the name to {max_length} characters." }
  "There's already a bloc called {try @by_key.get(unicode.name_key(trimmed))}."
}

// The name itself if no bloc has it, and otherwise with the first number after it that's free.
pub fn Taken.unused(self, name: Str) -> Text {
  var candidate: Text = name, number = 1
  while @by_key.has(unicode.name_key(candidate)) {
    number += 1
    candidate = "{name} ({number})"
  }

  candidate
}
