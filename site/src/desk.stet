// The page's one piece of lasting state: the assignment that's being marked.
import storage
import widgets/toasts
import ./presets/starter
import ./rules/assignment { Assignment, Refusal }

live saved = storage.slot("assignment", starter.blank, area: :unsent)

pub live work = @saved.value

// Makes a change and saves it. If the rules refuse it, this says why and returns false.
pub fn change(make_change: pure fn(edit Assignment) fails Refusal) -> ignorable Bool {
  @saved.change(make_change) catch refusal {
    toasts.show(refusal.message, kind: :warning)
    return false
  }

  true
}
