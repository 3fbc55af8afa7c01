// Keeps track of saved work that can't be read, until the teacher discards it.
import json
import storage
import ../rules/assignment { Assignment }
import ./saving

// Each is exactly as it was saved.
pub var pieces: List<Text> = []

live other_tabs = storage.watch(saving.key, on.outside_change: find())

task follow_loading {
  restart on saving.has_load_failed

  find()
}

// This has to follow every write, since a save may set a piece aside.
pub fn find() {
  var found = List<Text>()
  for key in Storage.keys(:unsent) { found.push_unique(piece_under(key) else continue) }
  @pieces = found
}

// It goes by the text, since that may have moved to another key while she was being asked.
pub fn discard(piece: Str) {
  shown = copy saving.work
  for key in Storage.keys(:unsent) {
    if piece_under(key) != piece { continue }
    _ = Storage.set(:unsent, key, none)

    // The work on the screen had nowhere to be saved while that was in its place.
    if key == saving.key {
      saving.forget_failure()
      saving.overwrite(shown)
    }
  }

  saving.update_standing()
  find()
}

// The slot leaves what it can't read in place until the next save, and then sets it aside under
// "assignment.unread", "assignment.unread.2" and so on.
fn piece_under(key: Str) -> Text? {
  if key.starts_with("{saving.key}.unread") { return Storage.get(:unsent, key) }
  if key != saving.key or not saving.has_load_failed { return none }

  // Another tab may have saved good work there since the slot last looked.
  text = try Storage.get(:unsent, key)
  if json.try_decode<Assignment>(text) is none { text } else { none }
}
