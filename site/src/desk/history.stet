// The steps that Undo and Redo go through. Nothing here reads or writes storage.
import extra/undo
import ../rules/assignment { Assignment }
import ../rules/essay { EssayId }

pub table Direction | past_tense: Str {
  back              | "Undid"
  forward           | "Redid"
}

// Two students may have the same name, so a field's name alone doesn't say whose it is.
pub data Field { essay: EssayId, name: Text }

// The name of a change that has been undone or redone, and the work that this leaves.
pub data Retraced { name: Text, work: Assignment }

// A version of the assignment, and the name of the change that made it.
data Version { work: Assignment, made_by: Text }

var versions = undo.History<Version>.new(max_steps: 100)
var last_change = ""

// The field that the last change was typed in, if it was.
pub var typing_in: Field? = none

pub live can_undo = @versions.can_undo()
pub live can_redo = @versions.can_redo()

pub fn record(take before: Assignment, name: Str, typed_in: Field?) {
  @versions.record(Version { work: before, made_by: @last_change })
  (@last_change, @typing_in) = (name, typed_in)
}

// Takes one step from the current work, or returns none if there's no step that way.
pub fn retrace(direction: Direction, current: Assignment) -> Retraced? {
  var version = Version { work: current, made_by: @last_change }
  has_moved = match direction {
    :back => @versions.undo(edit version)
    :forward => @versions.redo(edit version)
  }

  if not has_moved { return none }
  name = if direction == :back { copy @last_change } else { copy version.made_by }
  (@last_change, @typing_in) = (version.made_by, none)
  Retraced { name, work: version.work }
}

// This is for when another tab has saved, since Undo would otherwise erase what it has done.
pub fn forget() {
  @versions.clear()
  @typing_in = none
}
