// Saves the chamber to a file, and opens one.
import browser
import json
import widgets/toasts
import ./forms
import ./rules/chamber { Written, read }
import ./session

// The largest chamber that can be saved is smaller than this.
const max_bytes = 5_000_000

// Most disks take 255, and a browser may add to the name.
const max_name_bytes = 200
const ending = ".json"

pub fn save() {
  Files.download(File([json.encode(session.current)], file_name(session.current.motion)))
  session.note_filed()
}

fn file_name(motion: Str) -> Text {
  claim result.size <= 200 and result.ends_with(".json")

  // It starts as the motion does, and no more of that would fit.
  claim if not motion.is_blank() {
    motion.bytes.starts_with(result.bytes[..result.size - 5])
      and every end in result.size - 4..=min(motion.size, 195) { not motion.is_boundary(end) }
  }

  name = if motion.is_blank() { "Chamber" } else { motion }
  "{name.first_bytes(max_name_bytes - ending.size)}{ending}"
}

// A saved chamber opens at once. Any other text is taken for a list of blocs, and goes to the form
// where it can be checked and corrected.
pub action open(file: File) {
  restart if running

  if Files.size(file) > max_bytes { return refuse(file, "is too large to be a chamber") }
  text = await Files.read_text(file) else return refuse(file, "isn't UTF-8 text")
  if not text.trim().starts_with("\{") { return forms.open(:new_chamber(text)) }
  unknown = "isn't a chamber that this page saved"

  // A rule whose name is misspelt mustn't be skipped, since it would then take its default.
  written = json.decode_saved<Written>(text) catch _ { return refuse(file, unknown) }
  opened = read(written) else return refuse(file, unknown)
  if not await session.replace_with(opened) { return }
  session.note_filed()
  if opened.blocs.map(bloc => bloc.name) != written.blocs.map(bloc => bloc.name) {
    toasts.show(
      "Blocs whose names were blank, too long or repeated have been renamed.",
      kind: :warning,
    )
  }
}

fn refuse(file: File, reason: Str) { toasts.show("{Files.name(file)} {reason}.", kind: :error) }
