// The steps that save or replace the whole assignment.
import browser
import icons { Icon }
import json
import page
import router
import uploads
import widgets/dialog
import widgets/floating
import widgets/menus
import widgets/toasts
import ./desk/desk
import ./desk/saving
import ./presets/sample
import ./presets/starter
import ./rules/assignment { Assignment }

pub view AssignmentMenu() {
  <menus.Popover
    class="ghost icon"
    aria-label="Assignment"
    data-tip="Save, open or start an assignment"
    popup_label="Save, open or start"
    placement={floating.Placement { align: :end }}
  >
    view label() { <Icon name={icons.folder}/> }
    <div class="choices">
      <button class="ghost" on.click={save_backup()}>
        <Icon name={icons.download}/>"Save a backup"
      </button>
      <uploads.FileButton
        class="ghost"
        accept=".json"
        multiple={false}
        on.files={for file in value { open_backup(file) }}
      >
        <Icon name={icons.folder_open}/>"Open a backup"
      </uploads.FileButton>
      <button class="ghost" on.click={start_next()}>
        <Icon name={icons.file_plus}/>"Start the next assignment"
      </button>
      <small class="muted">
        "Your work is saved as you go, but only in this browser. A backup is a file that you keep."
      </small>
    </div>
  </menus.Popover>
}

fn save_backup() {
  menus.close_popover()
  Files.download(File([json.encode(desk.work.unstamped())], "{desk.work.title}.json"))
}

action open_backup(file: File) {
  skip if running

  menus.close_popover()
  text = await Files.read_text(file) else ""
  opened = json.try_decode<Assignment>(text) else {
    toasts.show("That file isn't a backup from this page, so nothing has changed.", kind: :error)
    return
  }

  detail = "It replaces the essays, the bank and the rubric that are here now."
  if await may_replace("Open “{opened.title}”?", detail) { replace_assignment(opened) }
}

pub action start_next() {
  skip if running

  menus.close_popover()
  saving.catch_up()
  question = "Clear {desk.work.essays.size.with_noun("essay", "essays")}?"
  detail =
    "Your comment bank and rubric stay. Save a backup first if you'll want these essays again."
  if await may_replace(question, detail) {
    replace_assignment(desk.work.successor(starter.blank.title))
  }
}

pub action open_sample() {
  skip if running

  detail = "It replaces your comment bank and rubric."
  if await may_replace("Open the sample class?", detail) { replace_assignment(sample.class) }
}

fn may_replace(question: Str, detail: Str) -> Bool {
  is_untouched()
    or await dialog.confirm(question, detail: detail, accept: "Go ahead", is_destructive: true)
}

pub fn is_untouched() -> Bool {
  saving.catch_up()
  desk.work.unstamped() == starter.blank and not saving.has_load_failed
}

pub fn replace_assignment(next: Assignment) {
  stamp = page.uuid()
  desk.change("starting “{next.title}”", work => {
    // An empty assignment that follows itself changes nothing, so there's nothing to save or undo.
    if next == work and next.essays.is_empty() { return }
    work = next
    work.stamp = stamp
  })

  router.push("/")
}
