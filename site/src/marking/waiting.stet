// The essays that have been pasted or dropped, and are waiting to be added. They outlast their
// dialog, so that a stray Escape doesn't lose thirty essays.
import browser
import widgets/toasts
import ../desk/desk
import ../desk/saving
import ../rules/batch
import ../rules/choices { Choices }
import ../rules/intake
import ../rules/pairing { Choice, Pasted }

pub var text = ""
pub var are_revisions = false
var choices = Choices()

live found = intake.split(@text)

// What the dialog shows, and what `add` adds.
pub live preview = if @are_revisions {
  batch.of_revisions(desk.work, @found, @choices)
} else {
  batch.of_essays(desk.work, @found)
}

// A choice that has been forgotten stays so, even if Undo brings its class back.
task follow_class {
  restart on @choices.rechecked_against(desk.work)

  @choices = @choices.rechecked_against(desk.work)
}

// `Unsaved` would ask at each link too, and moving within the page loses nothing.
task ask_before_unloading {
  run while not @preview.is_empty()

  window.on_beforeunload(event => event.prevent_default())
  await until false
}

pub fn set_text(typed: Str) { @text = typed }

pub fn set_revisions(is_ticked: Bool) { @are_revisions = is_ticked }

pub fn choose(pasted: Pasted, choice: Choice) { @choices.choose(desk.work, pasted, choice) }

pub action read_file(file: File) {
  queue if running

  name = Files.name(file)
  is_plain = name.lower_ascii().ends_with(".txt") or name.lower_ascii().ends_with(".md")
  if is_plain and await Files.read_text(file) is some(contents) and not contents.is_blank() {
    @text = intake.with_file(@text, name, contents)
  } else {
    toasts.show(
      "{name} has no plain text to read. Open it, and paste its essay instead.",
      kind: :error,
    )
  }
}

// Adds them all as one step of Undo, or else returns false and keeps them all waiting.
pub fn add() -> Bool {
  if not @preview.can_be_added() { return false }
  (seen, her_choices) = (copy @preview, copy @choices)
  name = "adding {seen.count_to_add().with_noun("essay", "essays")}"
  is_added = desk.change(name, work => seen.add_to(edit work, her_choices))
  if is_added { clear() } else { saving.catch_up() }
  is_added
}

pub fn discard() {
  read_file.stop()
  clear()
}

fn clear() { (@text, @are_revisions, @choices) = ("", false, Choices()) }
