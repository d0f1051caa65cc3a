// Saves the chamber to a file, and opens one.
import browser
import json
import widgets/toasts
import ./forms
import ./rules/chamber { Chamber }
import ./session

// The largest chamber that can be saved is smaller than this.
const max_bytes = 4_000_000

pub fn save() {
  name = if session.current.motion.is_blank() { "Chamber" } else { session.current.motion }
  Files.download(File([json.encode(session.current)], "{name}.json"))
}

// A saved chamber opens at once. Any other text is taken for a list of blocs, and goes to the form
// where it can be checked and corrected.
pub action open(file: File) {
  restart if running

  if Files.size(file) > max_bytes { return refuse(file, "is too large to be a chamber") }
  text = await Files.read_text(file) else return refuse(file, "isn't UTF-8 text")
  if not text.trim().starts_with("\{") { return forms.open(:new_chamber(text)) }
  chamber =
    json.try_decode<Chamber>(text) else return refuse(file, "isn't a chamber that this page saved")
  session.replace_with(chamber)
}

fn refuse(file: File, reason: Str) { toasts.show("{Files.name(file)} {reason}.", kind: :error) }
