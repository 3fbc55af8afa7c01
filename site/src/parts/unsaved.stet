// The parts that ask before they drop typing that hasn't been saved.
import router
import widgets/dialog

// While this is drawn, a link, Back, a reload and closing the tab all ask first.
pub view Unsaved(question: Str = "Leave without saving what you've typed?") {
  task ask { await router.ask_before_leaving(question) }
}

// A field that's saved by Enter, or when the focus leaves it.
pub view InPlaceField(saved: Str, on.save: Text, ...input) {
  var typed: Text? = none
  live shown: Text = @typed else saved

  fn save(text: Str) {
    @typed = none
    on.save(text)
  }

  <input
    value={@shown}
    on.input={@typed = if value == saved { none } else { value }}
    on.change={save(value)}
    ...
  />
  if @typed is not none { <Unsaved/> }
}

// Escape asks first if any of its fields has been changed.
pub view FormDialog(heading: Str, children: view(), on.close) {
  var is_changed = false

  action dismiss() {
    skip if running

    may_close = not @is_changed
      or await dialog.confirm(
        "Discard what you've typed?",
        accept: "Discard",
        decline: "Keep editing",
        is_destructive: true,
      )
    if may_close { await on.close() }
  }

  <dialog.AlertDialog aria-label={heading} on.input={@is_changed = true} on.close={dismiss()}>
    children()
  </dialog.AlertDialog>
  if @is_changed { <Unsaved/> }
}
