// The assignment that's being marked, as the screens read it and change it. Each change is saved at
// once, and is a step that Undo can take back.
import widgets/toasts
import ../rules/assignment { Assignment, Refusal }
import ../rules/essay { EssayId }
import ./history { Direction, Field }
import ./saving
import ./unreadable

pub live work = saving.work

// Makes a change and saves it. If the rules refuse it, this says why and returns false. The name
// completes the sentence "Undid …".
pub fn change(name: Str, make_change: pure fn(edit Assignment) fails Refusal) -> ignorable Bool {
  save_as_step(name, none, make_change)
}

// Saves each key as it's typed, but makes a run of them in one field a single step to undo.
pub fn type_in(essay: EssayId, name: Str, make_change: pure fn(edit Assignment) fails Refusal) {
  field = Field { essay, name }
  if history.typing_in == field {
    _ = save(make_change)
  } else {
    _ = save_as_step("typing {name}", field, make_change)
  }
}

pub fn undo_change() { retrace(:back) }

pub fn redo_change() { retrace(:forward) }

fn save_as_step(
  name: Str,
  typed_in: Field?,
  make_change: pure fn(edit Assignment) fails Refusal,
) -> Bool {
  before = save(make_change) else return false
  if @work != before and not saving.is_behind { history.record(before, name, typed_in) }
  true
}

// Returns what the change was made to, or none if it was refused.
fn save(make_change: pure fn(edit Assignment) fails Refusal) -> Assignment? {
  before = saving.change(make_change) catch refusal {
    toasts.show(refusal.message, kind: :warning)
    return none
  }

  unreadable.find()
  before
}

fn retrace(direction: Direction) {
  seen = copy @work
  saving.catch_up()
  if @work != seen or saving.is_behind {
    return toasts.show("Another tab has made a change since, so there's nothing to undo or redo.")
  }

  step = history.retrace(direction, @work) else return
  toasts.show("{direction.past_tense} {step.name}.")
  saving.overwrite(step.work)
  unreadable.find()
}
