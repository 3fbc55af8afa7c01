// Keeps the work in the browser, and notices if this tab falls behind another after a failed save.
import storage
import ../presets/starter
import ../rules/assignment { Assignment, Refusal }
import ./history

pub const key = "assignment"

// Once a save has failed, the slot keeps this tab's work, and stops following the other tabs.
// `stored` is the text that was in storage at that moment, or none if nothing was.
type Standing =
  | in_step
  | failed(stored: Text?)
  | behind(stored: Text?)  // Another tab has saved since, and this one never saves over that.

var standing = Standing.in_step

live slot = storage.slot(
  key,
  starter.blank,
  area: :unsent,
  shows_notice: false,
  on.outside_change: history.forget(),
)

live other_tabs = storage.watch(key, on.outside_change: update_standing())

pub live work = @slot.value
pub live has_load_failed = @slot.is_unreadable
pub live has_save_failed = @slot.has_failed
pub live is_behind = @standing is :behind(_)

// Returns what the change was made to. That's newer than `work` if another tab has only just saved.
pub fn change(make_change: pure fn(edit Assignment) fails Refusal) -> Assignment {
  before = @slot.change(newest => {
    unchanged = copy newest
    make_change(edit newest)
    unchanged
  })

  update_standing()
  before
}

// Saves this in place of whatever is there.
pub fn overwrite(replacement: Assignment) {
  @slot.set(replacement)
  update_standing()
}

// A frozen tab doesn't hear what the others save.
pub fn catch_up() {
  @slot.read_again()
  update_standing()
}

// This is for when this tab has emptied the storage itself, which mustn't look like another's save.
pub fn forget_failure() { @standing = :in_step }

pub fn update_standing() {
  if not @has_save_failed { return forget_failure() }
  now = Storage.get(:unsent, key)
  at_failure = match @standing {
    :in_step => copy now
    :failed(stored) | :behind(stored) => copy stored
  }

  @standing = if now == at_failure { :failed(at_failure) } else { :behind(at_failure) }
  if @is_behind { history.forget() }
}
