// The page's one piece of lasting state, which is the assignment being marked, and its history.
import json
import storage
import extra/undo
import widgets/toasts
import ./presets/starter
import ./rules/assignment { Assignment, Refusal }
import ./rules/essay { EssayId }

// A version of the assignment, and the name of the change that made it.
data Version { work: Assignment, made_by: Text }

// Two students may have the same name, so a field's name alone doesn't say whose it is.
data Field { essay: EssayId, name: Text }

const saved_key = "assignment"

var history = undo.History<Version>.new(max_steps: 100)
var last_change = ""

// The field that the last change was typed in, if it was.
var typing_in: Field? = none

live saved = storage.slot(
  saved_key,
  starter.blank,
  area: :unsent,
  shows_notice: false,
  on.outside_change: forget_history(),
)

// Each piece of saved work that can't be read, exactly as it was saved.
pub var unreadable: List<Text> = []

// Once a save has failed, the slot keeps this tab's work, and stops following the other tabs. So
// this has what storage held at that moment, until a save succeeds.
var stored_at_failure: Text?? = none

// Whether another tab has saved since then. If so, the work here is never saved over it.
pub var is_behind = false

live other_tabs = storage.watch(saved_key, on.outside_change: check_storage())

task follow_unreadable {
  restart on @saved.is_unreadable

  find_unreadable()
}

pub live work = @saved.value
pub live is_unreadable = @saved.is_unreadable
pub live has_save_failed = @saved.has_failed
pub live can_undo = @history.can_undo()
pub live can_redo = @history.can_redo()

// Makes a change and saves it. If the rules refuse it, this says why and returns false. The name
// completes the sentence "Undid …".
pub fn change(name: Str, make_change: pure fn(edit Assignment) fails Refusal) -> ignorable Bool {
  save_as_step(name, none, make_change)
}

// Saves each key as it's typed, but makes a run of them in one field a single step to undo.
pub fn type_in(essay: EssayId, name: Str, make_change: pure fn(edit Assignment) fails Refusal) {
  field = Field { essay, name }
  if @typing_in == field {
    _ = save(make_change)
  } else {
    _ = save_as_step("typing {name}", field, make_change)
  }
}

pub fn undo_change() {
  if not is_history_current() { return }
  var version = current_version()
  if not @history.undo(edit version) { return }
  toasts.show("Undid {@last_change}.")
  restore(version)
}

pub fn redo_change() {
  if not is_history_current() { return }
  var version = current_version()
  if not @history.redo(edit version) { return }
  toasts.show("Redid {version.made_by}.")
  restore(version)
}

fn save_as_step(
  name: Str,
  typed_in: Field?,
  make_change: pure fn(edit Assignment) fails Refusal,
) -> Bool {
  before = save(make_change) else return false
  if @work != before and not @is_behind {
    @history.record(Version { work: before, made_by: @last_change })
    (@last_change, @typing_in) = (name, typed_in)
  }

  true
}

// Returns what the change was made to. That's newer than `work` if another tab has only just saved.
fn save(make_change: pure fn(edit Assignment) fails Refusal) -> Assignment? {
  before = @saved.change(newest => {
    unchanged = copy newest
    make_change(edit newest)
    unchanged
  }) catch refusal {
    toasts.show(refusal.message, kind: :warning)
    return none
  }

  check_storage()
  before
}

// A frozen tab doesn't hear what the others save.
pub fn catch_up() {
  @saved.read_again()
  find_if_behind()
}

fn is_history_current() -> Bool {
  known = copy @work
  catch_up()
  if @work == known and not @is_behind { return true }
  toasts.show("Another tab has made a change since, so there's nothing to undo or redo.")
  false
}

fn current_version() -> Version { Version { work: @work, made_by: @last_change } }

fn restore(version: Version) {
  @saved.set(version.work)
  check_storage()
  (@last_change, @typing_in) = (version.made_by, none)
}

// Otherwise Undo would erase what another tab has done.
fn forget_history() {
  @history.clear()
  @typing_in = none
}

// This follows every write, whether it's this tab's or another's.
fn check_storage() {
  find_if_behind()
  find_unreadable()
}

fn find_if_behind() {
  stored = if @saved.has_failed { some(Storage.get(:unsent, saved_key)) } else { none }
  if stored is none or @stored_at_failure is none { @stored_at_failure = stored }
  @is_behind = stored != @stored_at_failure
  if @is_behind { forget_history() }
}

// The slot leaves what it can't read in place until the next save, and then sets it aside under
// "assignment.unread", "assignment.unread.2" and so on.
fn unreadable_under(key: Str) -> Text? {
  if key.starts_with("{saved_key}.unread") { return Storage.get(:unsent, key) }
  if key != saved_key or not @saved.is_unreadable { return none }

  // Another tab may have saved good work there since the slot last looked.
  text = try Storage.get(:unsent, key)
  if json.try_decode<Assignment>(text) is none { text } else { none }
}

fn find_unreadable() {
  var found = List<Text>()
  for key in Storage.keys(:unsent) { found.push_unique(unreadable_under(key) else continue) }
  @unreadable = found
}

// It goes by the text, since that may have moved to another key while she was being asked.
pub fn discard_unreadable(text: Str) {
  shown = copy @work
  for key in Storage.keys(:unsent) {
    if unreadable_under(key) != text { continue }
    _ = Storage.set(:unsent, key, none)

    // The work on the screen had nowhere to be saved while that was in its place.
    if key == saved_key {
      @stored_at_failure = none
      @saved.set(shown)
    }
  }

  check_storage()
}
