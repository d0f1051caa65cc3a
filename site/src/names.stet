// Blocs are told apart by name in the tables and menus, so no two may share one.
import unicode
import ./rules/chamber { Chamber }

pub const max_length = 60

// Says what's wrong with this name for a new bloc, or for the one with the id `owner`.
pub fn problem(chamber: Chamber, name: Str, owner: Int? = none) -> Text? {
  trimmed = unicode.trim(name)
  if trimmed.is_empty() { return "Give the bloc a name." }
  if trimmed.char_count() > max_length { return "Keep the name to {max_length} characters." }

  wanted = unicode.name_key(trimmed)
  rival = try chamber.blocs.first_where(
    bloc => bloc.id != owner and unicode.name_key(bloc.name) == wanted
  )
  "There's already a bloc called {rival.name}."
}

// The name itself if no bloc has it, and otherwise with the first number after it that's free.
pub fn unused(chamber: Chamber, name: Str) -> Text {
  taken = Set.of(chamber.blocs.map(bloc => unicode.name_key(bloc.name)))
  var candidate: Text = name, number = 1
  while taken.has(unicode.name_key(candidate)) {
    number += 1
    candidate = "{name} ({number})"
  }

  candidate
}
